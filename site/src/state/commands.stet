// The things that someone can do which touch more than one part of the page's state.
import browser
import ../towns/coordinates { write_town }
import ../towns/patchwork
import ../towns/town { Town }
import ./atlas
import ./playback
import ./viewport

pub fn open(town: Town) {
  atlas.open(town)
  viewport.show_whole_town()
  playback.introduce_town()
}

pub fn generate() { open(patchwork.generate(Random.below(1_000_000_000))) }

pub fn download() {
  Files.download(File([write_town(atlas.town)], "{atlas.town.name}.txt"))
}
