// How each guest behaves on the occasions that can befall any of them.
import ../rules/guests { Guest }

pub table on_returning(guest: Guest) -> Str {
  :duchess       => "“I believe you dropped this. One does not, as a rule.”"
  :dither        => "“I believe you dropped this. Or did I? No, it isn’t my colour.”"
  :lady_pounce   => "“I believe you dropped this. I believe you took aim.”"
  :admiral       => "“I believe you dropped this, ma’am! Found adrift! No salvage claimed!”"
  :mrs_broadside => "“I believe you dropped this. Have you no pockets?”"
  :captain       => "“I believe you dropped this,” says the Captain, an octave lower than he need."
  :miss_pounce   => "“I believe you dropped this. You want to keep your wrist straighter.”"
  :doctor        => "“I believe you dropped this. How long have you been dropping things?”"
  :vapour        => "“I believe you dropped this. I have carried it nine yards. Do not blame yourself.”"
  :lamb          => "“I believe,” says Mr Lamb, and is some way into the Creed before he recollects."
  :gloam         => "“I believe you dropped this. But then, what is not dropped, at last?”"
  :flint         => "“The evidence suggests that you dropped this.”"
  :wren          => "“I believe you dropped this, if you please. I am so sorry.”"
  :usher         => "“I believe you dropped this, madam,” says Mr Usher, with his second-best bow."
}

pub table on_being_introduced(guest: Guest) -> Str {
  :duchess       => "The Duchess extends two fingers. The county generally gets one."
  :dither        => "Lord Dither is so pleased to meet you that he does it twice."
  :lady_pounce   => "Lady Pounce hopes that you are not making a long stay."
  :admiral       => "The Admiral hails you from a distance of two feet."
  :mrs_broadside => "Mrs Broadside asks who your people are, and whether they know you are out."
  :captain       => "The Captain bows over your hand for as long as it takes to count the rings."
  :miss_pounce   => "Miss Pounce curtsies, and asks in a whisper whether you can bowl."
  :doctor        => "Dr Bolus takes your hand, and gets out his watch."
  :vapour        => "Mrs Vapour is asked how she does, and tells you."
  :lamb          => "Mr Lamb blushes to the brim of his hat."
  :gloam         => "Mr Gloam feels that you have met before, possibly in a vault."
  :flint         => "Miss Flint compliments you on your jaw, which she says would fossilize well."
  :wren          => "Miss Wren looks behind her, to see who is being introduced."
  :usher         => "Mr Usher, having nobody to present him, walks round and does it himself."
}

// These have to suit someone who met you last week, as well as someone who didn't.
pub table on_meeting_a_mask(guest: Guest) -> Str {
  :duchess       => "The Duchess knights you, absently, with a spoon."
  :dither        => "Lord Dither tells you who he is, and then asks you to guess."
  :lady_pounce   => "Lady Pounce looks through your mask as if it were a shop window."
  :admiral       => "The Admiral dips his trident, and asks what colours you are sailing under."
  :mrs_broadside => "Mrs Broadside asks whether you have anything to say for yourself."
  :captain       => "The Captain asks for your money or your life, and is in earnest about the first."
  :miss_pounce   => "Miss Pounce shakes hands, and asks whether you have seen a sheep."
  :doctor        => "Dr Bolus says that he will call for you, and then that he means on you."
  :vapour        => "Mrs Vapour is sorry that you could not have known her when she was alive."
  :lamb          => "Mr Lamb raises his horns."
  :gloam         => "Mr Gloam thinks your mask the first sincere face that he has seen."
  :flint         => "Miss Flint offers you a flipper."
  :wren          => "Miss Wren permits you to approach, and then begs your pardon."
  :usher         => "Mr Usher knows perfectly well who you are, and would die rather than show it."
}

pub table on_being_stranded(guest: Guest) -> Str {
  :duchess       => "The Duchess waits for the difficulty to apologize."
  :dither        => "Lord Dither stands holding it, like a hat stand of good family."
  :lady_pounce   => "Lady Pounce puts it in her reticule, which shuts like a man-trap."
  :admiral       => "The Admiral finds himself blockaded, and goes on to half rations."
  :mrs_broadside => "Mrs Broadside sits on it, and is prepared to sit all night."
  :captain       => "The Captain wonders idly what it would fetch."
  :miss_pounce   => "Miss Pounce passes the time by throwing it up and catching it."
  :doctor        => "Dr Bolus decides to keep it under observation."
  :vapour        => "Mrs Vapour adds a codicil, in case she should not outlast the delay."
  :lamb          => "Mr Lamb can see you perfectly well, and prays that you may be told."
  :gloam         => "Mr Gloam is alone with it in an uncaring world, and has seldom been so happy."
  :flint         => "Miss Flint labels it. She is used to waiting an epoch or two."
  :wren          => "Miss Wren holds it, along with the shawl, the salts and the pug."
  :usher         => "Mr Usher consults the by-laws."
}

// What each guest accidentally says, in the language of the fan.
pub table fan_signal(guest: Guest) -> Str {
  :duchess       => "I knew your grandfather when he sold candles"
  :dither        => "Follow me to the shrubbery, and bring money"
  :lady_pounce   => "I have seen better legs on a pianoforte"
  :admiral       => "Heave to, you are carrying too much in the stern"
  :mrs_broadside => "I could have done better, and so could your mother"
  :captain       => "I shall always think of you as an aunt"
  :miss_pounce   => "I would sooner have the horse"
  :doctor        => "There is nothing whatever the matter with you"
  :vapour        => "It is you that I am sick of"
  :lamb          => "I know what you did at Weymouth"
  :gloam         => "You remind me of my early work"
  :flint         => "You are remarkably well preserved"
  :wren          => "Fetch it yourself"
  :usher         => "Your subscription is overdue"
}
