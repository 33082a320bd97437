// The page's state.
import ./rules/evening { Move }
import ./rules/progress { Progress }

var progress = Progress {}

pub live evening = @progress.evening()
pub live phase = @progress.phase()

// The scenes up to the one that's showing. The views draw from these, so they give nothing away.
pub live scenes = @evening.scenes[..min(@progress.scenes_read + 1, @evening.scenes.size)].list()
pub live scene = @scenes[@scenes.size - 1]

pub fn play(move: Move) { @progress.play(move) }
pub fn read_on() { @progress.read_on() }
pub fn skip() { @progress.skip() }
