// The company, in order of precedence. Only those who are single can be matched.
pub table Guest | title: Str             | short_title: Str | is_single: Bool {
  duchess       | "The Duchess of Quell" | "The Duchess"    | false
  dither        | "Lord Dither"          | "Lord Dither"    | true
  lady_pounce   | "Lady Pounce"          | "Lady Pounce"    | false
  admiral       | "Admiral Broadside"    | "The Admiral"    | false
  mrs_broadside | "Mrs Broadside"        | "Mrs Broadside"  | false
  captain       | "Captain Rakewell"     | "The Captain"    | true
  miss_pounce   | "Miss Pounce"          | "Miss Pounce"    | true
  doctor        | "Dr Bolus"             | "Dr Bolus"       | true
  vapour        | "Mrs Vapour"           | "Mrs Vapour"     | true
  lamb          | "Mr Lamb"              | "Mr Lamb"        | true
  gloam         | "Mr Gloam"             | "Mr Gloam"       | true
  flint         | "Miss Flint"           | "Miss Flint"     | true
  wren          | "Miss Wren"            | "Miss Wren"      | true
  usher         | "Mr Usher"             | "Mr Usher"       | false
}

// At the Assembly, his office entitles him to address a stranger. Without him, nothing could ever
// come back.
pub const master_of_ceremonies = Guest.usher

// A guest's name as it's written in the middle of a sentence.
pub fn Guest.mention(self) -> Text { @short_title.replace("The ", "the ") }
