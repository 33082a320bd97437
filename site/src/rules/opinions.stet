// What each guest concludes about you, on the evidence of one object.
import ./ball { Ball, Item }
import ./guests { Guest }

// The words finish a sentence that begins "She thinks you".
pub data Opinion { is_warm: Bool, words: Text }

pub fn opinion_held(ball: Ball, guest: Guest) -> Opinion? {
  opinion(guest, try ball.last_held.get(guest))
}

// A friend is someone who has been introduced to you, and who thinks well of you.
pub fn friends(ball: Ball) -> List<Guest> {
  claim every guest: Guest {
    result.has(guest)
      == (ball.society.acquaintances.has(guest)
        and ball.last_held.get(guest) is some(item)
        and opinion(guest, item).is_warm)
  }

  Guest.all.filter(guest => {
    ball.society.acquaintances.has(guest) and opinion_held(ball, guest)?.is_warm == true
  })
}

fn warm(words: Str) -> Opinion { Opinion { is_warm: true, words } }
fn cold(words: Str) -> Opinion { Opinion { is_warm: false, words } }

pub table opinion(guest: Guest, item: Item) -> Opinion {
  :duchess       | :handkerchief => cold("given to colds")
  :duchess       | :fan          => warm("a person who might be noticed")
  :duchess       | :book         => cold("a reader, and therefore a radical")
  :dither        | :handkerchief => warm("a restful sort of girl")
  :dither        | :fan          => cold("another one who means to marry him")
  :dither        | :book         => warm("frightfully clever")
  :lady_pounce   | :handkerchief => cold("a scheming creature")
  :lady_pounce   | :fan          => cold("a rival to Arabella")
  :lady_pounce   | :book         => warm("bookish, and so no threat whatever")
  :admiral       | :handkerchief => cold("a craft that would strike her colours")
  :admiral       | :fan          => warm("a smart hand at signals")
  :admiral       | :book         => warm("sound on the subject of shipwrecks")
  :mrs_broadside | :handkerchief => warm("a woman who can hem")
  :mrs_broadside | :fan          => cold("flighty")
  :mrs_broadside | :book         => warm("someone who has suffered")
  :captain       | :handkerchief => warm("worth four thousand a year")
  :captain       | :fan          => warm("dangerous, thank heaven")
  :captain       | :book         => cold("likely to read a marriage settlement")
  :miss_pounce   | :handkerchief => cold("just the sort Mamma holds up as an example")
  :miss_pounce   | :fan          => warm("game for anything")
  :miss_pounce   | :book         => warm("a fellow prisoner")
  :doctor        | :handkerchief => warm("promisingly delicate")
  :doctor        | :fan          => warm("subject to profitable flushes")
  :doctor        | :book         => cold("apt to want a second opinion")
  :vapour        | :handkerchief => warm("a sister in affliction")
  :vapour        | :fan          => cold("a source of draughts")
  :vapour        | :book         => warm("thrillingly bad for the nerves")
  :lamb          | :handkerchief => warm("one of the meek")
  :lamb          | :fan          => cold("a snare")
  :lamb          | :book         => warm("a soul worth lending sermons to")
  :gloam         | :handkerchief => warm("acquainted with Sorrow")
  :gloam         | :fan          => cold("cheerful")
  :gloam         | :book         => cold("a patron of prose")
  :flint         | :handkerchief => warm("properly equipped for fieldwork")
  :flint         | :fan          => cold("ornamental")
  :flint         | :book         => warm("the best judge of literature in England")
  :wren          | :handkerchief => warm("kind")
  :wren          | :fan          => warm("everything she would dare to be on fifty pounds a year")
  :wren          | :book         => warm("a kindred spirit")
  :usher         | :handkerchief => warm("perfectly correct")
  :usher         | :fan          => warm("an ornament to the Rooms")
  :usher         | :book         => cold("the sort who brings a book to a ball")
}
