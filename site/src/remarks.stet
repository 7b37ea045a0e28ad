// Chooses what the dock says. The sentences themselves are in words.stet.
import ./play
import ./words

pub type Tone = calm | trouble | helpful
pub data Remark { text: Text, tone: Tone = :calm, tip: Text = "" }

pub live current = choose_remark()

fn choose_remark() -> Remark {
  if play.is_won { return Remark { text: words.farewell } }
  match play.aid {
    some(:inspection(blowhole)) => Remark {
      text: words.about_line(play.report.line(blowhole, play.tide)),
    }
    some(:nudge(hint)) => Remark { text: words.nudge(hint), tone: :helpful }
    some(:reasoning(found) | :acted_out(found)) => Remark {
      text: words.reasoning(found, play.cave),
      tone: :helpful,
    }
    none if words.trouble(play.report, play.tide) is some(text) => Remark { text, tone: :trouble }
    none => Remark { text: words.progress(play.report), tip: tip() }
  }
}

// A cave's tip stays up until the player is half way through.
fn tip() -> Text {
  if play.report.met_count() * 2 < play.report.lines.size { play.entry.tip } else { "" }
}
