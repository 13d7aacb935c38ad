// All that's known of a season. Only the board may see it.
import ./collars { Download }
import ./register { Fitting }
import ./season { Season }
import ./tracks { Animal, Track, Unassigned }

pub data Summary {
  season: Season,
  tracks: List<Track>,
  animals: List<Animal>,
  disputed: List<Fitting>,
  unassigned: List<Unassigned>,
  failed_fixes: Int,
}

pub fn Summary.new(season: Season, fittings: [Fitting], download: Download) -> Summary {
  assembled = tracks.assemble(fittings, download.positions, season)
  Summary {
    season,
    animals: tracks.by_animal(assembled),
    tracks: assembled,
    disputed: tracks.disputed_entries(fittings, season),
    unassigned: tracks.unassigned(fittings, download.positions, season),
    failed_fixes: download.failed_fixes,
  }
}
