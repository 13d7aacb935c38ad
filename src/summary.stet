// All that's known of a season, for one herd or for all. Only the board may see it.
import ./animals { Animal, by_animal, trimmed }
import ./collars { Download }
import ./entries { entries_to_correct }
import ./jumps { has_no_jump }
import ./other_herds { OtherHerds }
import ./register { Fitting }
import ./season { Season }
import ./stillness
import ./tracks { Positions, Track, Unassigned }

pub type Summary {
  pub readonly season: Season,
  pub readonly herd: Text?,  // none for all herds
  pub readonly tracks: List<Track>,
  pub readonly animals: List<Animal>,
  pub readonly to_correct: List<Fitting>,
  pub readonly unassigned: List<Unassigned>,
  pub readonly failed_fixes: Int,
}
  // No animal is listed twice, so a count of them is a count of distinct animals.
  claim every i in 0..@animals.size {
    every j in 0..i { @animals[i].id != @animals[j].id }
  }
  // An animal has no fix but those of its own tracks.
  claim every animal in @animals {
    every fix in animal.fixes {
      any track in @tracks { track.fitting.animal == animal.id and track.moving.has(fix) }
    }
  }
  // A herd's summary has no track of another herd's.
  claim if @herd is some(name) {
    every track in @tracks { track.fitting.herd == name }
  }
  // There's no jump in a track, or where an animal changed collars.
  claim every track in @tracks { has_no_jump(track.moving) }
  claim every animal in @animals { has_no_jump(animal.fixes) }
  claim every track in @tracks { stillness.never_lies_still(track.moving) }

pub spec fn Summary.is_from(self, fittings: [Fitting], positions: Positions) -> Bool {
  every track in @tracks { track.is_from(fittings, positions, @season) }
}

pub fn Summary.new(
  season: Season,
  fittings: [Fitting],
  download: Download,
  herd: Text? = none,
) -> Summary {
  claim result.season == season and result.is_from(fittings, download.positions)
  claim result.herd == herd
  claim tracks.assemble(fittings, download.positions, season, herd) returns _
  claim result.animals == by_animal(
    tracks.assemble(fittings, download.positions, season, herd),
    OtherHerds(fittings, season, herd),
  )

  var assembled = tracks.assemble(fittings, download.positions, season, herd)
  animals = by_animal(assembled, OtherHerds(fittings, season, herd))
  for edit track in assembled {
    invariant every animal in animals {
      every fix in animal.fixes {
        any own in assembled { own.fitting.animal == animal.id and own.moving.has(fix) }
      }
    }

    track = trimmed(track, animals)
  }

  Summary {
    season,
    herd,
    tracks: assembled,
    animals,
    to_correct: entries_to_correct(fittings, season).filter(entry => entry.counts_for(herd)),
    unassigned: tracks.unassigned(fittings, download.positions, season),
    failed_fixes: download.failed_at.count(time => season.is_near(time)),
  }
}

// Whatever else the collars sent, a herd's routes depend only on what they sent under its entries.
pub proof fn other_herds_change_nothing(
  season: Season,
  fittings: [Fitting],
  a: Download,
  b: Download,
  herd: Text,
) {
  require every fitting in fittings {
    if fitting.herd == herd {
      tracks.sent_under(fitting, a.positions) == tracks.sent_under(fitting, b.positions)
    }
  }

  claim Summary(season, fittings, a, herd).animals == Summary(season, fittings, b, herd).animals

  prove if tracks.assemble(fittings, a.positions, season, herd) returns from_a {
    if tracks.assemble(fittings, b.positions, season, herd) returns from_b { from_a == from_b }
  }
}
