// An animal's route at one fix a day, which is what paces, places and the route map go by.
import ./animals { Animal }
import ./geo { Fix }
import ./timeline { daily }

// An animal's fix for each day, and the times at which it came back from another herd.
pub data DailyRoute { days: List<Fix>, cuts: List<Moment> }

pub fn DailyRoute.new(animal: Animal) -> DailyRoute {
  DailyRoute { days: daily(animal.fixes), cuts: animal.cuts }
}

// Cuts these days at each step that spans time in another herd.
pub fn DailyRoute.stretches_in(self, start: Int, end: Int) -> List<[Fix]> {
  @days[start..end].chunks_by(fix => @cuts.partition_point(time => time <= fix.time))
}

// Only a step within a stretch may be measured, drawn or taken to reach a place.
pub fn DailyRoute.stretches(self) -> List<[Fix]> { @stretches_in(0, @days.size) }
