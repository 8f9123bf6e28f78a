// Draws people's names so that one which is written from right to left disturbs nothing around it.
import ../../share/bidi

pub view Name(name: Str) {
  (plain, number) = bidi.cut_number(name)

  <bdi>{bidi.without_isolates(plain)}</bdi>{number}
}

pub view Names(names: [Text]) {
  for index, name in names key index {
    if index > 0 { ", " }
    <Name name={name}/>
  }
}
