// Checks that a class can read the picture, within the limits that README.md gives.
import ./animation { Playback }
import ./contest { Contest }
import ./lineups
import ./picture
import ./plan { Plan }
import ./plan_file
import ./samples { crowded }
import ./viewer { Label, View }

// A picture, and the contest that it should show.
data Drawn { contest: Contest, view: View }

fn draw(plan: Plan, speed: Int = 6) -> Drawn {
  contest = Contest(plan, lineups.candidates(plan))
  Drawn { view: viewer.view(picture.svg(contest, Playback { shown: plan.time, speed })), contest }
}

fn draw_crowded(name: Str) -> Drawn { draw(plan_file.parse(crowded("{name}.plan"))) }

fn is_stretch(label: Label) -> Bool { label.color == "#92400e" }

test "stretches that touch, overlap or lie at an end have clear labels" {
  for lane in draw_crowded(each("landing", "twelve", "harbor", "flights")).view.lanes {
    expect lane.faults(is_stretch) == []
  }
}
