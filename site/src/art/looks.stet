// What tells one silhouette from another.
import ../rules/guests { Guest }
import ../rules/occasion { Occasion }

// A nose and a chin are each a stretch of the outline that `Head` draws.
pub table Nose | outline: Str {
  straight     | "L20 4.5Q20 6.5 15.5 7"
  roman        | "Q22 -1 22.5 6.5Q19 6 15.5 7"
  snub         | "Q16 1.5 19.5 2.8Q20 6 15.5 7"
  bulbous      | "Q17 0 21 1.5C24 5 21 8.5 15.5 7"
  long         | "L25 4.5Q22 7 15.5 7"
}

pub table Chin | outline: Str {
  firm         | "C16 18 14.5 20.5 11 20.4C8 20.3 6 20.5 5.5 23"
  weak         | "C13 17 10 18 7 19.5L5.5 23"
  double       | "C17 18 15 21 12.5 21C13 25 10 27 6 27"
}

pub type Headdress =
  | plumes
  | turban
  | cap
  | veil
  | ringlets
  | bonnet
  | bun
  | tiara
  | quiff
  | bicorne
  | shako
  | bald
  | parsons_hat
  | mane
  | wig

pub table Build | wears_gown: Bool | girth: F64 {
  slender       | true             | 1.0
  stately       | true             | 1.25
  trim          | false            | 1.0
  portly        | false            | 1.35
}

// What's fixed to a mask, to go with its costume.
pub type Ornament =
  | no_ornament
  | ruff
  | lappets
  | crescent
  | trident
  | blindfold
  | kerchief
  | posy
  | teeth
  | shroud
  | horns
  | stars
  | spines
  | asp
  | bells

pub data Mask { colour: Literal, ornament: Ornament }

pub data Look {
  build: Build,
  nose: Nose,
  chin: Chin,
  headdress: Headdress,
  colour: Literal,
  mask: Mask? = none,
}

fn Look.new(build: Build, nose: Nose, chin: Chin, headdress: Headdress, colour: Literal) -> Look {
  Look { build, nose, chin, headdress, colour }
}

// A mask leaves the profile, the headdress and the colours as they were, so anyone can be told.
fn Look.at(self, occasion: Occasion, mask: Mask) -> Look {
  Look { ..self, mask: if occasion == :masquerade { mask } else { none } }
}

pub fn your_look(occasion: Occasion) -> Look {
  Look(:slender, :snub, :firm, :tiara, "#fffaf0").at(occasion, Mask("#e8c35e", :no_ornament))
}

pub fn look_of(guest: Guest, occasion: Occasion) -> Look {
  likeness(guest).at(occasion, mask_of(guest))
}

table likeness(guest: Guest) -> Look {
  :duchess       => Look(:stately, :roman, :double, :plumes, "#6b3a86")
  :dither        => Look(:trim, :long, :weak, :quiff, "#5f9ec4")
  :lady_pounce   => Look(:stately, :long, :firm, :turban, "#c9622b")
  :admiral       => Look(:portly, :bulbous, :double, :bicorne, "#223f7a")
  :mrs_broadside => Look(:stately, :straight, :double, :cap, "#2e7474")
  :captain       => Look(:trim, :roman, :firm, :shako, "#bd2a30")
  :miss_pounce   => Look(:slender, :snub, :firm, :ringlets, "#e77f9c")
  :doctor        => Look(:portly, :bulbous, :weak, :bald, "#7a5230")
  :vapour        => Look(:slender, :straight, :weak, :veil, "#a48bcb")
  :lamb          => Look(:trim, :snub, :weak, :parsons_hat, "#4a4a55")
  :gloam         => Look(:trim, :straight, :firm, :mane, "#6d2442")
  :flint         => Look(:slender, :roman, :firm, :bonnet, "#62803a")
  :wren          => Look(:slender, :straight, :firm, :bun, "#b08a5a")
  :usher         => Look(:trim, :long, :firm, :wig, "#1f7050")
}

fn Mask.new(colour: Literal, ornament: Ornament) -> Mask { Mask { colour, ornament } }

table mask_of(guest: Guest) -> Mask {
  :duchess       => Mask("#f0a24a", :ruff)
  :dither        => Mask("#e8c35e", :lappets)
  :lady_pounce   => Mask("#dfe6f2", :crescent)
  :admiral       => Mask("#4fc4b4", :trident)
  :mrs_broadside => Mask("#fffdf6", :blindfold)
  :captain       => Mask("#e2484d", :kerchief)
  :miss_pounce   => Mask("#a9d8f0", :posy)
  :doctor        => Mask("#f1ead4", :teeth)
  :vapour        => Mask("#e4f3f0", :shroud)
  :lamb          => Mask("#e2382e", :horns)
  :gloam         => Mask("#5a72d8", :stars)
  :flint         => Mask("#7cc24e", :spines)
  :wren          => Mask("#38b6d4", :asp)
  :usher         => Mask("#f08ab4", :bells)
}
