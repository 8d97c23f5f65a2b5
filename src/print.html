<style>
  body { font: 11pt/1.35 system-ui, sans-serif; max-width: 17cm; margin: 1cm auto; color: #111 }
  h1 { font-size: 19pt; margin: 0 }
  h2 { font-size: 14pt; margin: 0.7em 0 0.3em; break-after: avoid }
  p { margin: 0.2em 0 0.8em; color: #555 }
  table { width: 100%; border-collapse: collapse }
  th, td { padding: 2pt 6pt; text-align: left; border-bottom: 1px solid #ccc }
  li, tr { break-inside: avoid }
  li p { margin: 0 0 0.3em }
  section + section { break-before: page; margin-top: 1.5cm }
  @media print { body, section + section { margin-top: 0 } }
</style>
