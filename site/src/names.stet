// What each family is called. A name follows from the family's number alone, so it never changes,
// and no two numbers give the same one.
import ./rules/tenancy { Family }

const surnames = words("""
  Demir Petrou Kaya Aslan Sarkis Toprak Anesti Yildiz Baran Mikhail Duman Sahin Lazar Erdem Vasil
  Korkut Tekin Iordan Bulut Haris Akar Melik Savas Orhan Kosma Ekin Levon Ozan Zeno
  """)

// When those run out, names are made from these parts. The parts of each kind are all as long as
// each other, so a name can be made in only one way.
const roots = words("Bal Dor Gal Hal Kar Mar Nur Pol Sel Tan Var Yal Zar")
const middles = words("an er im os ul at en ik")
const endings = words("oglu idis akis")

fn words(text: Str) -> List<Text> { text.words().list().map(word => "{word}") }

pub fn name(family: Family) -> Text { "The {surname(family)} family" }

fn surname(family: Family) -> Text {
  if family < surnames.size { return surnames[family] }

  // The root goes by the number, and the ending and middles by how often the roots have gone round.
  number = family - surnames.size
  round = number / roots.size
  var made = copy roots[number % roots.size], rest = round / endings.size
  while rest > 0 {
    made.add(middles[rest % middles.size])
    rest /= middles.size
  }

  made + endings[round % endings.size]
}

test surname {
  0    => "Demir"
  28   => "Zeno"
  29   => "Baloglu"
  43   => "Doridis"
  1000 => "Tananosakis"
}
