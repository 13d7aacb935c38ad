// All that's known of a season. Only the board may see it.
import ./collars { Download }
import ./register { Fitting }
import ./season { Season }
import ./tracks { Animal, Track, Unassigned }

pub type Summary {
  pub readonly season: Season,
  pub readonly tracks: List<Track>,
  pub readonly animals: List<Animal>,
  pub readonly disputed: List<Fitting>,
  pub readonly unassigned: List<Unassigned>,
  pub readonly failed_fixes: Int,
}
  // No animal is listed twice, so a count of them is a count of distinct animals.
  claim every i in 0..@animals.size {
    every j in 0..i { @animals[i].id != @animals[j].id }
  }

pub fn Summary.new(season: Season, fittings: [Fitting], download: Download) -> Summary {
  assembled = tracks.assemble(fittings, download.positions, season)
  Summary {
    season,
    animals: tracks.by_animal(assembled),
    tracks: assembled,
    disputed: tracks.disputed_entries(fittings, season),
    unassigned: tracks.unassigned(fittings, download.positions, season),
    failed_fixes: download.failed_fixes,
  }
}
