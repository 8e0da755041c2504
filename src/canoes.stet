// The canoes that a trader can have.
import ./routes { Pace }

// A canoe keeps this pace with up to `max_kilos` aboard.
pub data Load { name: Str, pace: Pace, max_kilos: Int }

fn light(pace: Pace, max_kilos: Int) -> Load { Load { name: "light", pace, max_kilos } }
fn laden(pace: Pace, max_kilos: Int) -> Load { Load { name: "laden", pace, max_kilos } }
fn heavy(pace: Pace, max_kilos: Int) -> Load { Load { name: "heavy", pace, max_kilos } }

pub table Model | loads: [Load] {
  dugout        | [light(:brisk, 30), laden(:steady, 70), heavy(:slow, 100)]
  skiff         | [light(:swift, 30), laden(:brisk, 60)]
  barge         | [light(:steady, 150), heavy(:slow, 300)]
  pirogue       | [light(:swift, 60), laden(:brisk, 120), heavy(:steady, 160)]
}

pub fn Model.full_load(self) -> Load { @loads[@loads.size - 1] }

pub fn Model.load_with(self, kilos: Int) -> Load {
  @loads.first_where(load => kilos <= load.max_kilos) else @full_load()
}
