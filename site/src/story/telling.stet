// Puts a scene into words.
import ../rules/ball { Ball, Item }
import ../rules/guests { Guest }
import ../rules/occasion { Occasion }
import ../rules/opinions { opinion }
import ../rules/programme { Dance, news_of }
import ../rules/scenes { Scene }
import ../rules/society { Society, ended_talk }
import ./carriers
import ./maskers
import ./names { couple, mention_couple }
import ./news
import ./voices

pub type Tone = plain | warm | cold | tender

// The upshot says briefly what the scene has changed.
pub data Passage { heading: Text, text: Text, upshot: Text = "", tone: Tone = :plain }

// Tells the last of these scenes. The earlier ones decide how it's worded.
pub fn tell(scenes: [Scene]) -> Passage {
  require not scenes.is_empty()

  (earlier, scene) = (scenes[..scenes.size - 1], scenes[scenes.size - 1])
  before = (earlier.last() else scene).ball.society
  occasion = scene.ball.occasion()
  match scene.event {
    :arrived if occasion == :masquerade => tell_masked_arrival(scene.ball)
    :arrived => Passage { heading: "You do not know a soul", text: news.arrival }
    :began(dance) => tell_news(dance, before, scene.ball.society)
    :found(item, finder) =>
      tell_carrier("{finder.title} finds your {item.name}", finder, item, occasion, earlier)
    :passed(item, from, to) => tell_carrier(
      "{from.short_title} hands the {item.name} to {to.mention()}",
      to,
      item,
      occasion,
      earlier,
    )
    :kept(item, holder) => tell_stranding(item, holder)
    :returned(item, bearer, finder) => tell_return(item, bearer, finder, before)
    :talked_of(a, b) => tell_talk(a, b)
    :matched(a, b) => tell_match(a, b, before, scene.ball.society)
    :quarrelled(a, b) => tell_quarrel(a, b, before)
    :reconciled(a, b) => tell_reconciliation(a, b)
    :departed => Passage { heading: "Midnight: carriages", text: news.departure(occasion) }
  }
}

fn tell_masked_arrival(ball: Ball) -> Passage {
  confidant = ball.confidant() else panic("a Masquerade opens with no confidant")
  holders =
    ball.errands.map((item, errand) => " {errand.holder.short_title} still has your {item.name}.")
  Passage {
    heading: "Nobody knows who you are",
    text: "{news.masked_arrival} You have told your costume to one person, who has sworn not to breathe it.",
    upshot: "{confidant.short_title} is your confidant, and alone may address you.{holders.join("")}",
  }
}

fn tell_news(dance: Dance, before: Society, after: Society) -> Passage {
  (upshot, tone): (Text, Tone) = match news_of(after.occasion, dance) {
    :no_news => ("", :plain)
    :introduced(a, b) => ("{couple(a, b)} are now on speaking terms.", :warm)
    :quarrelled(a, b) if before.are_speaking(a, b) => (announce_quarrel(a, b, before), :cold)
    :quarrelled(a, b) => ("Luckily, {mention_couple(a, b)} were not speaking anyway.", :plain)
    :seen_together(a, b) => match (before.terms(a, b), after.terms(a, b)) {
      (:matched, _) => ("{couple(a, b)} were a match already.", :plain)
      (_, :matched) => (announce_match(a, b, before, after), :tender)
      (:civil, :talked_of) => ("{couple(a, b)} are talked of, but no more.", :tender)
      _ if after.occasion == :masquerade => (excuse(a, b, before), :plain)
      else => ("Thanks to you, nothing comes of it.", :warm)
    }
  }

  Passage {
    heading: "{dance.hour}: the {dance.title}",
    text: news.announcement(after.occasion, dance),
    upshot,
    tone,
  }
}

// Why nothing comes of two guests being seen together. By the Masquerade, it may not be your doing.
fn excuse(a: Guest, b: Guest, society: Society) -> Text {
  for guest in [a, b] {
    if society.attachment(guest) is :matched(partner) and society.are_speaking(a, b) {
      return "Nothing comes of it, since {guest.mention()} is matched with {partner.mention()}."
    }
  }

  "Nothing comes of it, since {mention_couple(a, b)} are not speaking."
}

fn tell_carrier(
  heading: Str,
  carrier: Guest,
  item: Item,
  occasion: Occasion,
  earlier: [Scene],
) -> Passage {
  has_held_it = earlier.any(scene => {
    scene.event is :found(held, guest) | :passed(held, _, guest)
      and held == item
      and guest == carrier
  })

  verdict = opinion(carrier, item)
  Passage {
    heading,
    text: if has_held_it {
      carriers.second_sight(carrier)
    } else if occasion == :masquerade {
      maskers.masked_sight(carrier, item)
    } else {
      carriers.first_sight(carrier, item)
    },
    upshot: "{carrier.short_title} thinks you {verdict.words}.",
    tone: if verdict.is_warm { :warm } else { :cold },
  }
}

fn tell_stranding(item: Item, holder: Guest) -> Passage {
  Passage {
    heading: "There is no proper way back",
    text: "No chain of acquaintance leads to you. {voices.on_being_stranded(holder)}",
    upshot: "Your {item.name} stays with {holder.mention()} until a way opens.",
  }
}

fn tell_return(item: Item, bearer: Guest, finder: Guest, before: Society) -> Passage {
  heading = "{bearer.short_title} returns your {item.name}"
  speech = voices.on_returning(bearer)
  if before.acquaintances.has(finder) {
    return Passage { heading, text: speech, upshot: "You know {finder.mention()} already." }
  }

  greeting = match before.occasion {
    :assembly => voices.on_being_introduced(finder)
    :masquerade => voices.on_meeting_a_mask(finder)
  }

  Passage {
    heading,
    text: "{speech} The finder must of course be presented. {greeting}",
    upshot: "You are introduced to {finder.mention()}.",
    tone: :warm,
  }
}

fn tell_talk(a: Guest, b: Guest) -> Passage {
  Passage {
    heading: "It is remarked upon",
    text: """
      {a.short_title} has been seen to give {b.mention()} something. Their gloves very nearly
      touched. All along the wall, the chaperones lift their heads like cattle before rain.
      """,
    upshot: "{couple(a, b)} are talked of. Once more, and it is a match.",
    tone: :tender,
  }
}

fn tell_match(a: Guest, b: Guest, before: Society, after: Society) -> Passage {
  evidence = if before.terms(a, b) == :talked_of {
    "That is the second time that {mention_couple(a, b)} have been seen together."
  } else {
    "{a.short_title} has given {b.mention()} a handkerchief, in front of everybody."
  }

  Passage {
    heading: "There can be only one explanation",
    text: "{evidence} They try to say whose it is, but cannot be heard for the congratulations.",
    upshot: announce_match(a, b, before, after),
    tone: :tender,
  }
}

fn announce_match(a: Guest, b: Guest, before: Society, after: Society) -> Text {
  banns = "{couple(a, b)} are a match."
  ended = ended_talk(before, after).map(((c, d)) => "of {mention_couple(c, d)}")
  first = ended.first() else return banns
  rest = if ended.size > 1 { ", and so has that {ended[1..].join(", and ")}" } else { "" }
  "{banns} The talk {first} has ended{rest}."
}

fn announce_quarrel(a: Guest, b: Guest, before: Society) -> Text {
  jilting = if before.terms(a, b) == :matched { " The match is off." } else { "" }
  "{couple(a, b)} are no longer speaking.{jilting}"
}

fn tell_quarrel(offender: Guest, offended: Guest, before: Society) -> Passage {
  Passage {
    heading: "Something is said with the fan",
    text: """
      In handing it over, {offender.mention()} gives it an unlucky twirl. In the language of the
      fan this means “{voices.fan_signal(offender)}.” {offended.short_title} is fluent.
      """,
    upshot: announce_quarrel(offender, offended, before),
    tone: :cold,
  }
}

fn tell_reconciliation(reader: Guest, other: Guest) -> Passage {
  Passage {
    heading: "The book does some good",
    text: """
      It falls open where the dying Abbot forgives everybody, by name, for thirty pages.
      {reader.short_title} seeks out {other.mention()}, feeling that anything is better than
      letting it come to that.
      """,
    upshot: "{couple(reader, other)} are speaking again.",
    tone: :warm,
  }
}
