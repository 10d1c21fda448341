// Works out all that `register compare` reports, and whether there's anything to report.
import ./affected { Affected }
import ./affected_across
import ./affected_beside
import ./amendment { Amendment, Balance, Difference, KindChange, UnitChange, is_only_redrawn }
import ./neighbors { Border }
import ./renaming { Renaming }
import ./thickness { Thickness }

pub type Comparison = only_redrawn | amended(Findings)

// Each list is in the order in which it's reported.
pub data Findings {
  transfers: List<Difference>,
  balances: List<(Text, Balance)>,  // of the units that gain or lose space
  neighbors: List<AffectedUnit>,
  across_walls: AcrossWalls?,  // none if no walls are expected
  building_changes: List<Difference>,
  unit_changes: List<UnitChange>,
  kind_changes: List<KindChange>,
  renamings: List<Renaming>,
}

// `transfer` is an index into the transfers.
pub data AffectedUnit { name: Text, transfer: Size, border: Border }

pub data AcrossWalls { thickest: Thickness, units: List<AffectedUnit> }

// The amendment's earlier plan has the new names already.
pub fn Comparison.new(
  amendment: Amendment,
  renamings: [Renaming],
  walls: Thickness?,
) -> Comparison {
  proved require amendment.before.has_distinct_names()
  claim (result is :only_redrawn)
    == (renamings.is_empty() and is_only_redrawn(amendment.before, amendment.after))
  claim if result is :amended(findings) {
    findings.renamings == renaming.in_order(renamings, amendment.after)
  }

  transfers = amendment.transfers()
  building_changes = amendment.building_changes()
  kind_changes = amendment.kind_changes()

  // A unit that's new or abolished has some space, so it always makes a transfer.
  if transfers.is_empty()
      and building_changes.is_empty()
      and kind_changes.is_empty()
      and renamings.is_empty() {
    return :only_redrawn
  }

  names = amendment.unit_names()
  balances = gains_and_losses(amendment, names)
  neighbors = by_unit(affected_beside.find(amendment), names, transfers)
  across_walls = walls.map(thickest => AcrossWalls {
    thickest,
    units: by_unit(affected_across.find(amendment, thickest), names, transfers),
  })

  :amended(Findings {
    transfers,
    balances,
    neighbors,
    across_walls,
    building_changes,
    unit_changes: amendment.unit_changes(),
    kind_changes,
    renamings: renaming.in_order(renamings, amendment.after),
  })
}

fn gains_and_losses(amendment: Amendment, names: [Text]) -> List<(Text, Balance)> {
  balances = amendment.balances()
  names.filter_map(name => {
    balance = balances.get(name) else panic("a plan that's been read has no empty unit")
    if balance.gained == 0 and balance.lost == 0 { none } else { (name, balance) }
  })
}

// In the order of the names, and then of the transfers.
fn by_unit(found: Affected, names: [Text], transfers: [Difference]) -> List<AffectedUnit> {
  var by_name = Map.of(names, name => (name, List<AffectedUnit>()))
  for transfer, difference in transfers {
    borders = found.get(difference.change.key()) else continue
    for name, border in borders { by_name[name].push(AffectedUnit { name, transfer, border }) }
  }

  by_name.values().flat_map(units => units)
}
