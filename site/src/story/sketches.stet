// What anyone could tell you about a guest. Each sketch hints at what would please them.
import ../rules/guests { Guest }

pub table sketch(guest: Guest) -> Str {
  :duchess       => "A great flirt in the last reign. Despises illness and print."
  :dither        => "Nine thousand a year. In awe of books, and afraid of flirts."
  :lady_pounce   => "Has a daughter to marry off. Approves only of bluestockings."
  :admiral       => "Fell out with his wife in the year of Trafalgar. Hates a white flag."
  :mrs_broadside => "Likes plain sewing and a grim story. Does not hold with frippery."
  :captain       => "Handsome, and owes for it. Fears only a woman who reads."
  :miss_pounce   => "Would rather be playing cricket. Is sick of dainty things."
  :doctor        => "Has never lost a patient to good health. Prefers them unread."
  :vapour        => "A rich widow, who has been dying since 1804. Dreads a draught."
  :lamb          => "The curate. Thinks the best of everything but coquetry."
  :gloam         => "A poet. Came here to be alone, and admires nothing but tears."
  :flint         => "Digs up lizards. Scorns ornament, and certainly never wrote a novel."
  :wren          => "The Duchess’s companion. Would be glad of anything at all."
  :usher         => "Master of Ceremonies. Holds that a ball is not a library."
}
