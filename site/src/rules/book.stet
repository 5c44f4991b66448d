// The pattern book. The seeds were picked so that a careless choice of pegs is more and more
// likely to leave a later turn without the ones that it needs.
import ./pattern { Pattern }
import ./dyer { Difficulty }
import ./motif { Motif }

fn page(name: Str, difficulty: Difficulty, seed: Int, drawing: Str) -> Pattern {
  motif = Motif.parse(drawing) else panic("the motif of {name} isn't a rectangle of dyes")
  Pattern { id: name.lower_ascii().replace(" ", "-"), name, motif, difficulty, seed }
}

pub const patterns: List<Pattern> = [
  page("Eye", :gentle, 42, eye),
  page("Lozenge", :gentle, 90, lozenge),
  page("Fish", :gentle, 93, fish),
  page("Tulip", :gentle, 85, tulip),
  page("Heart", :steady, 146, heart),
  page("Rooster", :steady, 120, rooster),
  page("Pomegranate", :steady, 161, pomegranate),
  page("Horns", :steady, 58, horns),
  page("Moth", :knotty, 126, moth),
  page("Horse", :knotty, 122, horse),
  page("Star", :knotty, 74, star),
  page("Tree of life", :knotty, 72, tree),
]

pub fn find(id: Str) -> Pattern? { patterns.first_where(pattern => pattern.id == id) }

pub fn after(id: Str) -> Pattern? {
  patterns.get(1 + try patterns.find_where(pattern => pattern.id == id))
}

const eye = """
  ...iii...
  .ii...ii.
  ii.mmm.ii
  .ii...ii.
  ...iii...
  """

const lozenge = """
  ....m....
  ..mmmmm..
  .mm.o.mm.
  mm.oio.mm
  .mm.o.mm.
  ..mmmmm..
  ....m....
  """

const fish = """
  ......ooo....
  m...iiiiiii..
  mm.iiiiiii.i.
  .mmiioioiiiii
  mm.iiiiiiiii.
  m...iiiiiii..
  ......oo.....
  """

const tulip = """
  ..m..m..m..
  ..mm.m.mm..
  ..mmmommm..
  ..mmmommm..
  ...mmmmm...
  gg...g...gg
  .gg..g..gg.
  ..gg.g.gg..
  ...ggggg...
  """

const heart = """
  .mmm...mmm.
  mmmmm.mmmmm
  mm..mmm..mm
  mm.i.m.i.mm
  mm.iiiii.mm
  .mm.iii.mm.
  ..mm.i.mm..
  ...mm.mm...
  ....mmm....
  """

const rooster = """
  ..mm.........
  .mmm.....ggg.
  .i.i....ggggg
  oiii....gg..g
  .miii..iigg..
  ..iiiiiiii.g.
  ..iioooiii...
  ...iiooii....
  ....iiii.....
  ...oo.oo.....
  """

const pomegranate = """
  ...g.g.g...
  ....ggg....
  ...mmmmm...
  .mmmmmmmmm.
  mmm..o..mmm
  mm..o.o..mm
  mm.o.i.o.mm
  mm..o.o..mm
  mmm..o..mmm
  .mmmmmmmmm.
  ...mmmmm...
  """

const horns = """
  .iiii...iiii.
  ii..ii.ii..ii
  i.mm.iii.mm.i
  i.m..iii..m.i
  ii...iii...ii
  .iii..i..iii.
  .....iii.....
  ....iioii....
  ...iioooii...
  ....iioii....
  .....iii.....
  """

const moth = """
  ....g...g....
  iii..g.g..iii
  iiiii.g.iiiii
  iooiiigiiiooi
  iooiiigiiiooi
  .iiiiigiiiii.
  ...mmmgmmm...
  ..mmmmgmmmm..
  .mm.mmgmm.mm.
  .mmmm.g.mmmm.
  ..mm.....mm..
  """

const horse = """
  ..i.m........
  .iiimm.......
  ii.iimm......
  iiiiiim......
  ...iiiooii.mm
  ...iiiooiiimm
  ...iiiiiiii.m
  ...iiiiiiii.m
  ...i.i..i.i..
  ..i..i..i.i..
  ..i..i..i.i..
  ....ii.ii.ii.
  """

const star = """
  ...i.....i...
  ...ii...ii...
  ...iii.iii...
  mmm.ii.ii.mmm
  .mmm.i.i.mmm.
  ..mmm.o.mmm..
  .....ooo.....
  ..mmm.o.mmm..
  .mmm.i.i.mmm.
  mmm.ii.ii.mmm
  ...iii.iii...
  ...ii...ii...
  ...i.....i...
  """

const tree = """
  ......m......
  .....mom.....
  ..m...m...m..
  .mom..g..mom.
  ..mg..g..gm..
  ....g.g.g....
  .o...ggg...o.
  oog...g...goo
  ..ggg.g.ggg..
  ....ggggg....
  ......g......
  ....iiiii....
  ..iiii.iiii..
  """
