Name,Current class,Class,Status,Support,Friends,Apart,Note
Aarav Mehta,3A,,,,Lina Mansour,,
Aisha Al Mansoori,3B,A,,,Fatima Zahra; Darya Karimi,,
Alexei Volkov,3C,B,,some,Maryam Qureshi; Chloe van Wyk,,
Amara Okafor,3A,,,,Mohammed Ali of 3A; Layla Nasser; Noor Rahman,,
Ananya Nair,3B,B,,,Isla Thompson; Aisha Al Mansoori,,
Arjun Pillai,3C,B,,,Hana Sato,,
Bilal Siddiqui,3A,B,,,Mohammed Ali of 3A; Daniel Santos; Priya Sharma,,
Camille Laurent,3B,C,,,Kabir Singh; Hamdan Al Suwaidi; Élodie Martin,,
Chloe van Wyk,3C,B,,,,,
Daniel Santos,3A,C,,,Lina Mansour; Ibrahim Diallo,,
Darya Karimi,3B,A,,,Lucas Oliveira; Rashid Al Falasi; Kabir Singh,,
Diego Herrera,3C,A,,,Li Wei; Arjun Pillai,,
Elif Yilmaz,3A,B,,,Layla Nasser; Yara Saleh,,
Élodie Martin,3B,B,,some,Isla Thompson; Camille Laurent; Zoe Mitchell,,
Emma Lindqvist,3C,C,,high,Hana Sato; Noah de Vries,,
Ethan Murphy,3A,A,,,Ibrahim Diallo; Matteo Rossi,Leo Fischer,Distract each other
Fatima Zahra,3B,B,,,Kabir Singh; Leo Fischer; Oliver Bennett,Zoe Mitchell,Families have asked for a fresh start
Finn O'Connor,3C,C,,,Hana Sato; Maryam Qureshi,,
Freya Campbell,3A,B,,,,,
Hamdan Al Suwaidi,3B,B,,,Maya Reyes; Aisha Al Mansoori,,
Hana Sato,3C,,left,,Emma Lindqvist; Sara Kowalska,,Moving to Singapore
Ibrahim Diallo,3A,A,,,Freya Campbell; Sofia Ivanova; Elif Yilmaz,,
Isla Thompson,3B,A,,,Fatima Zahra; Maya Reyes,,
Jana Khoury,3C,C,,,,,
Ji-woo Park,3A,A,,some,Mohammed Ali of 3A; Lina Mansour,,
Kabir Singh,3B,B,,,Rashid Al Falasi,,
Karim Haddad,3C,A,,,,,
Layla Nasser,3A,A,,some,Ethan Murphy; Elif Yilmaz; Lina Mansour,,
Leo Fischer,3B,A,,,Isla Thompson; Maya Reyes,,
Li Wei,3C,C,,,Adam Nowak; Maryam Qureshi; Omar Farouk,,
Lina Mansour,3A,C,,,Freya Campbell; Ibrahim Diallo,,
Lucas Oliveira,3B,C,,some,Ananya Nair; Isla Thompson,,
Maryam Qureshi,3C,B,,some,Sara Kowalska,,
Matteo Rossi,3A,A,,,Amara Okafor,,
Maya Reyes,3B,B,,,Isla Thompson; Hamdan Al Suwaidi,,
Mila Petrovic,3C,A,,,Karim Haddad; Emma Lindqvist; Finn O'Connor,,
Mohammed Ali,3A,A,,some,Daniel Santos; Noor Rahman; Sofia Ivanova,,
Mohammed Ali,3B,B,,high,Camille Laurent; Rashid Al Falasi,,
Noah de Vries,3C,B,,some,Maryam Qureshi,,
Noor Rahman,3A,B,,,Lina Mansour; Priya Sharma; Ji-woo Park,,
Oliver Bennett,3B,A,,,Mohammed Ali of 3B; Youssef Hassan,,
Omar Farouk,3C,A,,,Hana Sato; Arjun Pillai; Adam Nowak,,
Priya Sharma,3A,C,,high,Amara Okafor; Ethan Murphy; Matteo Rossi,,
Rashid Al Falasi,3B,B,,,Mohammed Ali of 3B; Zoe Mitchell,,
Sara Kowalska,3C,A,,high,Finn O'Connor,,
Sofia Ivanova,3A,C,,,Daniel Santos; Mohammed Ali of 3A,,
Tariq Aziz,3B,B,,some,Ananya Nair; Hamdan Al Suwaidi; Camille Laurent,Omar Farouk,
Thandi Dlamini,3C,A,,,Zainab Hussain; Sara Kowalska; Alexei Volkov,,
Yara Saleh,3A,B,,high,Daniel Santos; Sofia Ivanova; Ji-woo Park,,
Youssef Hassan,3B,A,,some,Élodie Martin; Ananya Nair; Fatima Zahra,,
Zainab Hussain,3C,B,,,,,
Zhang Min,3A,C,,,Bilal Siddiqui; Yara Saleh; Ji-woo Park,,
Zoe Mitchell,3B,C,,,Leo Fischer,,
Adam Nowak,3C,A,,,Thandi Dlamini; Noah de Vries; Arjun Pillai,,
Nikolai Sokolov,,C,expected,high,,,Arrives in October
,,B,expected,,,,For a new teacher's child
