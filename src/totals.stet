// Each class's totals, with the counts that are uneven picked out.
import extra/term_ui as ui
import extra/tui { Run, Style }
import ./balance { Measure }
import ./friendships { lacks_friend }
import ./styles { alarm, attention_if, plain, strong }
import ./year { Letter, Year }

const heading = "  Size Kept Lang High Girl Boy Alone"

pub fn show(year: Year) {
  ui.column(width: :fixed(heading.size), () => {
    for line in lines(year) { ui.styled_text(line, wraps: false) }
  })
}

pub fn lines(year: Year) -> List<List<Run>> {
  uneven = Measure.all.filter(measure => balance.is_uneven(year, measure))
  titles: List<Run> = [Run { text: heading, style: strong }]
  [titles] + year.letters().map(letter => row(year, letter, uneven))
}

fn row(year: Year, letter: Letter, uneven: [Measure]) -> List<Run> {
  alone = year.children.count((id, child) => child.class == letter and lacks_friend(year, id))
  [
    Run { text: "{letter}", style: strong },
    balanced(year, letter, :places, uneven),
    figure(balance.kept_places(year, letter), plain),
    balanced(year, letter, :language_support, uneven),
    balanced(year, letter, :high_support, uneven),
    balanced(year, letter, :girls, uneven),
    balanced(year, letter, :boys, uneven, width: 4),
    figure(alone, if alone > 0 { alarm } else { plain }, width: 6),
  ]
}

fn balanced(
  year: Year,
  letter: Letter,
  measure: Measure,
  uneven: [Measure],
  width: Size = 5,
) -> Run {
  figure(balance.count(year, letter, measure), attention_if(uneven.has(measure)), width)
}

fn figure(count: Size, style: Style, width: Size = 5) -> Run {
  Run { text: "{count}".pad_start(width), style }
}
