// Chooses the register's entries for a season: those that get a track, and those to correct.
import ./register { Fitting }
import ./season { Season, margin }

fn reaches_into(season: Season, fitting: Fitting) -> Bool {
  fitting.fitted.latest() < season.end()
    and not (fitting.removed is some(end) and end.earliest() <= season.start())
}

pub fn gets_track(fitting: Fitting, fittings: [Fitting], season: Season) -> Bool {
  reaches_into(season, fitting) and not register.is_disputed(fittings, fitting)
}

// When the positions have to begin, for each track to have all that was sent under its fitting.
pub fn needed_from(fittings: [Fitting], season: Season) -> Moment {
  claim result <= season.start() - 24h * 7
  claim every fitting in fittings {
    if gets_track(fitting, fittings, season) { result <= fitting.fitted.latest() }
  }

  // The collar service is told this time, so it mustn't come from any other entry.
  claim result == season.start() - 24h * 7 or any fitting in fittings {
    gets_track(fitting, fittings, season) and result == fitting.fitted.latest()
  }

  var start = season.start() - margin
  for fitting in fittings {
    if gets_track(fitting, fittings, season) { start = min(start, fitting.fitted.latest()) }
  }

  start
}

// Each entry once, by animal and then by date.
fn distinct_entries(fittings: [Fitting]) -> List<Fitting> {
  Set.of(fittings).keys().sorted_by(fitting => (fitting.animal[..], fitting.fitted.latest()))
}

fn entries_for(season: Season, fittings: [Fitting]) -> List<Fitting> {
  claim every fitting in result { fittings.has(fitting) and reaches_into(season, fitting) }

  distinct_entries(fittings.filter(fitting => reaches_into(season, fitting)))
}

// The entries that get a track, by animal and then by date.
pub fn trusted_entries(fittings: [Fitting], season: Season) -> List<Fitting> {
  entries_for(season, fittings).filter(fitting => not register.is_disputed(fittings, fitting))
}

// Backward dates don't say which season was meant, so such an entry is listed in all of them.
pub fn entries_to_correct(fittings: [Fitting], season: Season) -> List<Fitting> {
  distinct_entries(fittings.filter(fitting => {
    fitting.is_backward()
      or (reaches_into(season, fitting) and register.is_disputed(fittings, fitting))
  }))
}
