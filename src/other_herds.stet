// With --herd, two separate rules deal with an animal's time in the herds that are left out. Both
// go by the register alone, but not by the same entries. Without --herd, neither ever applies.
import ./entries { trusted_entries }
import ./register { Fitting }
import ./season { Season }

pub type OtherHerds {
  shielded: List<Fitting>,  // for jumps, found among just the season's undisputed entries
  left_out: List<Fitting>,  // for steps: every entry of another herd, even a disputed one
}

// `fittings` is the whole register.
pub fn OtherHerds.new(fittings: [Fitting], season: Season, herd: Text?) -> OtherHerds {
  OtherHerds {
    shielded: last_worn_in_another_herd(trusted_entries(fittings, season), herd),
    left_out: fittings.filter(entry => not entry.counts_for(herd)),
  }
}

// ## Which side of a join loses a jump

// Whether a jump into this entry comes off the earlier ones, because the animal last wore its
// collar in another herd. It may have lain still or been carried there, but that herd's fixes
// mustn't decide anything, so that's assumed.
pub fn OtherHerds.shields_from_jump(self, entry: Fitting) -> Bool { @shielded.has(entry) }

// Each animal's entries have to be in order of date.
fn last_worn_in_another_herd(trusted: [Fitting], herd: Text?) -> List<Fitting> {
  var found = List<Fitting>(), was_away = Map<(Text, Text), Bool>()
  for entry in trusted {
    wearing = (entry.animal, entry.collar)
    if was_away.get(wearing) == true { found.push(entry) }
    was_away[wearing] = not entry.counts_for(herd)
  }

  found
}

// ## Which steps are cut

// Whether the animal was in another herd between these two of its entries. It may have worn any
// collar there, and that may have been silent.
pub fn OtherHerds.cuts_step(self, earlier: Fitting, later: Fitting) -> Bool {
  @left_out.any(away => away.animal == later.animal and away.may_lie_between(earlier, later))
}
