// Generated sessions, against a plain model of which towns are handmade.
import json
import random { Rng }
import test_tabs { BrowserTab, css, open_tab }
import ./helpers/saves { saved_text, saved_town }
import ./helpers/screen { is_asking, summary }
import ./helpers/steps { paste, press_on_map, rename, stroke }
import ./towns/town { Town }

with test_tabs

type Tool = street | blocks | erase
type Newcomer = generated | blank | pasted

type Step =
  | stroke(Tool)
  | outline
  | rename
  | remove
  | bring(Newcomer, is_kept: Bool)
  | reverse
  | undo
  | redo
  | reload

data Model { is_handmade: Bool = false, undone: List<Bool> = [], earlier: List<Bool> = [] }

fn Model.record(edit self, is_handmade: Bool) {
  @earlier.push(replace(edit @is_handmade, is_handmade))
  @undone.clear()
}

// This is all of the saved town but what the page thinks of it.
fn saved_streets(tab: BrowserTab) -> Text {
  town = saved_town(tab)
  json.encode(Town { ..town, is_handmade: false, edition: 0 })
}

fn run_session(steps: [Step]) {
  tab = open_tab("/")
  tab.set_frame_rate(1)
  paste(tab, "0,0 0,50")
  tab.reload()
  var model = Model {}
  for index, step in steps {
    (streets, saved) = (saved_streets(tab), saved_text(tab))
    has_streets = not summary(tab).contains("· 0 segments")
    match step {
      :stroke(tool) => {
        tab.click(["Street", "Blocks", "Erase"][Int(tool)])
        press_on_map(tab, "enter right enter left")
        if saved_streets(tab) != streets { model.record(true) }
      }
      :outline => {
        tab.click("District")
        press_on_map(tab, "enter right enter up enter left down enter")
        model.record(true)
      }
      :rename => if tab.texts(css(".study strong")).get(1) is some(name) {
        rename(tab, name, "Ward {index}")
        model.record(true)
      }
      :remove => if tab.texts(css(".study strong")).get(1) is some(name) {
        tab.click("Remove {name}")
        model.record(true)
      }
      :bring(newcomer, is_kept) => {
        match newcomer {
          :generated => tab.click("New town")
          :blank => tab.click("Blank map")
          :pasted => paste(tab, "0,0 0,{100 + index}")
        }

        is_asked = is_asking(tab)
        expect is_asked == (model.is_handmade and has_streets)
        if is_asked {
          tab.click(if is_kept { "Keep it" } else { "Replace it" })
        }

        if is_asked and is_kept {
          expect saved_text(tab) == saved
          if newcomer == :pasted { tab.click("Cancel") }
        } else if has_streets or newcomer != :blank {
          expect saved_streets(tab) != streets
          model.record(false)
        } else if saved_streets(tab) != streets {
          model.record(false)
        }
      }
      :reverse => if has_streets {
        tab.click("Reverse all")
        model.record(model.is_handmade)
      }
      :undo => if model.earlier.pop() is some(was) {
        tab.click("Undo")
        model.undone.push(replace(edit model.is_handmade, was))
      }
      :redo => if model.undone.pop() is some(was) {
        tab.click("Redo")
        model.earlier.push(replace(edit model.is_handmade, was))
      }
      :reload => {
        tab.reload()
        model = Model { is_handmade: model.is_handmade }
      }
    }

    expect tab.is_disabled("Undo") == model.earlier.is_empty()
    expect tab.is_disabled("Redo") == model.undone.is_empty()
  }
}

// Strokes and newcomers are the likeliest, so that there's often something to lose.
fn random_step(edit rng: Rng) -> Step {
  match rng.below(16) {
    0..=3 => :stroke(Tool.all[rng.below(3)])
    4..=6 => :bring(Newcomer.all[rng.below(3)], is_kept: rng.chance(0.5))
    7 => :reverse
    8 | 9 => :undo
    10 => :redo
    11 | 12 => :outline
    13 => :rename
    14 => :remove
    else => :reload
  }
}

// A session takes seconds, so there are a few long ones, and not the usual hundreds.
test "the page asks just when a handmade town has streets to lose" {
  set_time_limit(4m)
  var rng = random.new(each(0..6))
  run_session(List.filled_by(40, _ => random_step(edit rng)))
}
