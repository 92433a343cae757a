// The family that most scenes are about. Bo allows everything into the booklet, and Ann doesn't.
import ../share/choices { Choices }
import ../share/home { Home }
import ./parish { Parishioner, all_to, joined, move }

pub const elm_street = Home { address: "12 Elm Street", phone: "555-0100", children: "Mia" }

// Bo's line when nothing is held back.
pub const in_full = "Bo Lee, 12 Elm Street, 555-0100, Mia"

// Where Bo lives if he really moves house, and his line when only Mia is held back there.
pub const ash_way = Home { address: "9 Ash Way", phone: "555-0999", children: "Mia" }
pub const without_mia = "Bo Lee, 9 Ash Way, 555-0999"

// Unless a scene says otherwise, Ann allows only clergy.
pub const her_name = Choices { name: :members }
pub const her_name_and_phone = Choices { name: :members, phone: :members }

// Returns Ann and Bo, who have both chosen. He keeps their home's details.
pub fn the_lees(ann_allows: Choices = Choices {}) -> (Parishioner, Parishioner) {
  (ann, bo) = the_lees_without_details(ann_allows)
  bo.save_home(elm_street)
  (ann, bo)
}

pub fn the_lees_without_details(ann_allows: Choices = Choices {}) -> (Parishioner, Parishioner) {
  bo = joined("Bo Lee")
  ann = joined("Ann Lee", beside: bo.id)
  bo.choose(all_to(:booklet))
  ann.choose(ann_allows)
  (ann, bo)
}

// Bo joins this adult, who needn't have joined or chosen, and enters their home's details.
pub fn bo_beside(id: Str) -> Parishioner {
  bo = joined("Bo Lee", beside: id)
  bo.choose(all_to(:booklet))
  bo.save_home(elm_street)
  bo
}

// Bo is then moved out of this adult's household, and types its details into his new one.
pub fn bo_apart_from(id: Str) -> Parishioner {
  bo = bo_beside(id)
  move(bo.id)
  bo.save_home(elm_street)
  bo
}

// Ann keeps everything for clergy. Bo has moved house, and lists their daughter there too.
pub fn mia_in_two_homes() -> (Parishioner, Parishioner) {
  (ann, bo) = the_lees()
  move(bo.id)
  bo.save_home(ash_way)
  (ann, bo)
}
