// Lays two versions of a plan over each other, and finds the space that changes hands.
import ./division { Piece, covers }
import ./measure
import ./plan { Holding, Kind, Label, Plan, Unit }
import ./register { Lot, divide_up }
import ./space { Box, Cube, takes_in }
import ./tidy

pub type Version = before | after

// What two versions say of the same space.
pub data Change { before: Holding, after: Holding }

pub spec fn Change.describes(self, before: Plan, after: Plan, cube: Cube) -> Bool {
  @before.describes(before, cube) and @after.describes(after, cube)
}

pub fn Change.holding(self, version: Version) -> read Holding {
  match version {
    :before => @before
    :after => @after
  }
}

pub fn Change.is_transfer(self) -> Bool { @before.claimants != @after.claimants }

// The units that have the space in either version.
pub fn Change.claimants(self) -> Set<Text> {
  claim every name: Text { result.has(name) == @involves(name) }

  @before.claimants.union(@after.claimants)
}

pub spec fn Change.involves(self, name: Text) -> Bool {
  @before.claimants.has(name) or @after.claimants.has(name)
}

pub type ChangeKey = ((Bool, List<Text>), (Bool, List<Text>))

pub fn Change.key(self) -> ChangeKey { (@before.key(), @after.key()) }

pub spec fn Change.agrees_with(self, other: Change) -> Bool {
  @before.agrees_with(other.before) and @after.agrees_with(other.after)
}

pub proof fn keys_tell_apart(one: Change, other: Change) {
  claim (one.key() == other.key()) == one.agrees_with(other)

  plan.keys_tell_apart(one.before, other.before)
  plan.keys_tell_apart(one.after, other.after)
}

// A box that has the same change throughout, which may be no change at all.
pub data Parcel { box: Box, change: Change }

pub fn Parcel.lot(self, version: Version) -> Lot {
  Lot { box: @box, holding: @change.holding(version) }
}

// Some unit has the cube in one version, and not in the other.
pub spec fn changes_hands(before: Plan, after: Plan, cube: Cube) -> Bool {
  any name: Text { before.gives(name, cube) != after.gives(name, cube) }
}

pub type Amendment {
  pub readonly before: Plan,
  pub readonly after: Plan,
  pub readonly parcels: List<Parcel>,
}
  claim every cube: Cube {
    @parcels.count(parcel => parcel.box.has(cube))
      == if space.everywhere().has(cube) { 1 } else { 0 }
  }

  claim every parcel in @parcels {
    every cube: Cube {
      if parcel.box.has(cube) {
        parcel.change.before.describes(@before, cube)
          and parcel.change.after.describes(@after, cube)
      }
    }
  }

pub fn Amendment.new(take before: Plan, take after: Plan) -> Amendment {
  claim identical(result.before, old before) and identical(result.after, old after)

  cells = division.divide(overlaid(before.pieces(), after.pieces()))
  parcels = cells.map(cell => Parcel {
    box: cell.box,
    change: Change {
      before: holding_in(cell.labels, :before),
      after: holding_in(cell.labels, :after),
    },
  })

  Amendment { before, after, parcels }
}

fn overlaid(before: [Piece<Label>], after: [Piece<Label>]) -> List<Piece<(Version, Label)>> {
  claim every cube: Cube {
    every label: Label {
      covers(result, (Version.before, label), cube) == covers(before, label, cube)
        and covers(result, (Version.after, label), cube) == covers(after, label, cube)
    }
  }

  before.map(piece => Piece { label: (Version.before, piece.label), box: piece.box })
    + after.map(piece => Piece { label: (Version.after, piece.label), box: piece.box })
}

fn holding_in(labels: Set<(Version, Label)>, version: Version) -> Holding {
  claim result.is_inside == labels.has((version, :building))
  claim every name: Text {
    result.claimants.has(name) == labels.has((version, :unit(name)))
  }

  var own = Set<Label>()
  for pair in labels {
    invariant every label: Label {
      own.has(label) == (labels.has((version, label)) and not _rest.has((version, label)))
    }

    if pair.0 == version { own.add(pair.1) }
  }

  Holding.of(own)
}

pub spec fn Amendment.plan(self, version: Version) -> Plan {
  match version {
    :before => @before
    :after => @after
  }
}

// What one version says of each parcel, even if it's open air.
pub fn Amendment.lots(self, version: Version) -> List<Lot> {
  claim divide_up(result, @plan(version))

  @parcels.map(parcel => parcel.lot(version))
}

fn Amendment.transferred_parcels(self) -> List<Parcel> {
  // Whatever changes hands is in exactly one of these, and nothing else is in any.
  claim every cube: Cube {
    result.count(parcel => parcel.box.has(cube))
      == if changes_hands(@before, @after, cube) { 1 } else { 0 }
  }

  proof measure.selection_adds_up(
    @parcels,
    parcel => parcel.box,
    parcel => parcel.change.is_transfer(),
    cube => changes_hands(@before, @after, cube),
  )
  @parcels.filter(parcel => parcel.change.is_transfer())
}

// All the space that has one change.
pub data Difference { change: Change, boxes: List<Box> }

// The number of boxes that have the cube, in all of the differences.
pub spec fn times_listed(differences: [Difference], cube: Cube) -> Int {
  differences.sum(difference => difference.boxes.count(box => box.has(cube)))
}

// It has some space, and says of all of it what the two plans do.
pub spec fn Difference.is_true_of(self, before: Plan, after: Plan) -> Bool {
  not @boxes.is_empty() and every cube: Cube {
    if takes_in(@boxes, cube) { @change.describes(before, after, cube) }
  }
}

pub fn Amendment.transfers(self) -> List<Difference> {
  // However the plans are drawn, there's a transfer only if some space changes hands, and always
  // then.
  claim result.is_empty() == every cube: Cube { not changes_hands(@before, @after, cube) }

  // Whatever changes hands is listed once, with its claimants before and after, and nothing else
  // is.
  claim every cube: Cube {
    times_listed(result, cube) == Int(changes_hands(@before, @after, cube))
  }

  claim every transfer in result { transfer.is_true_of(@before, @after) }

  // A transfer has all the space with its change, so its neighbors can be looked up by that change.
  claim every transfer in result {
    every cube: Cube {
      if changes_hands(@before, @after, cube) and transfer.change.describes(@before, @after, cube) {
        takes_in(transfer.boxes, cube)
      }
    }
  }

  parcels = @transferred_parcels()
  prove if parcels.size > 0 {
    parcels[0].box.has(parcels[0].box.corner())
      and changes_hands(@before, @after, parcels[0].box.corner())
  }

  @grouped(parcels)
}

// The cube joins or leaves the building, and keeps its claimants.
pub spec fn is_only_rebuilt(before: Plan, after: Plan, cube: Cube) -> Bool {
  before.is_inside(cube) != after.is_inside(cube) and not changes_hands(before, after, cube)
}

fn Change.is_of_building_alone(self) -> Bool {
  not @is_transfer() and @before.is_inside != @after.is_inside
}

pub fn Amendment.building_changes(self) -> List<Difference> {
  claim result.is_empty() == every cube: Cube { not is_only_rebuilt(@before, @after, cube) }
  claim every cube: Cube {
    times_listed(result, cube) == Int(is_only_rebuilt(@before, @after, cube))
  }

  claim every difference in result { difference.is_true_of(@before, @after) }

  proof measure.selection_adds_up(
    @parcels,
    parcel => parcel.box,
    parcel => parcel.change.is_of_building_alone(),
    cube => is_only_rebuilt(@before, @after, cube),
  )
  parcels = @parcels.filter(parcel => parcel.change.is_of_building_alone())
  prove if parcels.size > 0 {
    parcels[0].box.has(parcels[0].box.corner())
      and is_only_rebuilt(@before, @after, parcels[0].box.corner())
  }

  @grouped(parcels)
}

// The differences and their boxes are lowest first, and don't depend on how the plans were drawn.
fn Amendment.grouped(self, parcels: [Parcel]) -> List<Difference> {
  proved require every parcel in parcels {
    every cube: Cube {
      if parcel.box.has(cube) { parcel.change.describes(@before, @after, cube) }
    }
  }

  proved require every cube: Cube { parcels.count(parcel => parcel.box.has(cube)) <= 1 }
  claim result.is_empty() == parcels.is_empty()
  claim every cube: Cube {
    times_listed(result, cube) == parcels.count(parcel => parcel.box.has(cube))
  }

  claim every difference in result { difference.is_true_of(@before, @after) }
  claim every difference in result {
    every parcel in parcels {
      every cube: Cube {
        if parcel.box.has(cube) and difference.change.describes(@before, @after, cube) {
          takes_in(difference.boxes, cube)
        }
      }
    }
  }

  groups = tidy.gather(parcels, parcel => parcel.box, parcel => parcel.change.key())
  prove every group in groups {
    every parcel in parcels {
      (parcel.change.key() == group.sample.change.key())
        == parcel.change.agrees_with(group.sample.change)
    }
  } by {
    keys_tell_apart(parcel.change, group.sample.change)
  }

  groups.map(group => Difference { change: group.sample.change, boxes: group.boxes })
}

// The old plan's units in its order, and then those that are new.
pub fn Amendment.unit_names(self) -> List<Text> {
  Set.of(@before.units.map(unit => unit.name) + @after.units.map(unit => unit.name)).keys()
}

// All that a unit claims, in cubic centimeters, whether or not it's disputed or in the building.
pub data Balance { kept: i128 = 0, gained: i128 = 0, lost: i128 = 0 }

spec type Share = kept | gained | lost

spec fn Share.counts(self, had: Bool, has: Bool) -> Bool {
  match self {
    :kept => had and has
    :gained => has and not had
    :lost => had and not has
  }
}

spec fn share_of(balances: Map<Text, Balance>, name: Text, share: Share) -> Int {
  balance = balances.get(name) else return 0
  match share {
    :kept => balance.kept
    :gained => balance.gained
    :lost => balance.lost
  }
}

spec fn Parcel.is_in_share(self, name: Text, share: Share) -> Bool {
  share.counts(@change.before.claimants.has(name), @change.after.claimants.has(name))
}

spec fn volume_in_share(parcels: [Parcel], name: Text, share: Share) -> Int {
  parcels.filter(parcel => parcel.is_in_share(name, share)).sum(parcel => parcel.box.volume())
}

pub fn Amendment.balances(self) -> Map<Text, Balance> {
  claim every name: Text {
    every share: Share {
      share_of(result, name, share) == measure.cubes_where(
        cube => share.counts(@before.gives(name, cube), @after.gives(name, cube))
      )
    }
  } by {
    measure.selection_adds_up(
      @parcels,
      parcel => parcel.box,
      parcel => parcel.is_in_share(name, share),
      cube => share.counts(@before.gives(name, cube), @after.gives(name, cube)),
    )
  }

  var balances = Map<Text, Balance>()
  for at, Parcel { box, change } in @parcels {
    invariant every unit: Text {
      every share: Share {
        share_of(balances, unit, share) == volume_in_share(@parcels[..at], unit, share)
      }
    }

    claimants = change.claimants()
    for name in claimants {
      invariant every unit: Text {
        every share: Share {
          share_of(balances, unit, share)
            == volume_in_share(@parcels[..at], unit, share)
              + if @parcels[at].is_in_share(unit, share) and not _rest.has(unit) {
                box.volume()
              } else {
                0
              }
        }
      }

      edit balance = balances.get_or_insert(name, Balance {})
      if not change.before.claimants.has(name) {
        balance.gained += box.volume()
      } else if not change.after.claimants.has(name) {
        balance.lost += box.volume()
      } else {
        balance.kept += box.volume()
      }
    }
  }

  balances
}

pub type Fate = abolished | new

// A unit that's in only one of the versions.
pub data UnitChange { name: Text, kind: Kind, fate: Fate }

spec fn is_only_in(own: Plan, other: Plan, name: Text, kind: Kind) -> Bool {
  (any unit in own.units { unit.name == name and unit.kind == kind })
    and every unit in other.units { unit.name != name }
}

// The abolished units come first, and each group is in its own plan's order.
pub fn Amendment.unit_changes(self) -> List<UnitChange> {
  claim every change: UnitChange {
    result.has(change) == match change.fate {
      :abolished => is_only_in(@before, @after, change.name, change.kind)
      :new => is_only_in(@after, @before, change.name, change.kind)
    }
  }

  with_fate(@before.units_not_in(@after), :abolished)
    + with_fate(@after.units_not_in(@before), :new)
}

fn with_fate(units: [Unit], fate: Fate) -> List<UnitChange> {
  units.map(unit => UnitChange { name: unit.name, kind: unit.kind, fate })
}

pub data KindChange { name: Text, before: Kind, after: Kind }

pub spec fn changes_kind(before: Plan, after: Plan, change: KindChange) -> Bool {
  change.before != change.after
    and (any unit in before.units { unit.name == change.name and unit.kind == change.before })
    and any unit in after.units { unit.name == change.name and unit.kind == change.after }
}

// The plans have the same building, and give each unit the same space and the same kind.
pub spec fn is_only_redrawn(before: Plan, after: Plan) -> Bool {
  (every cube: Cube {
    before.is_inside(cube) == after.is_inside(cube) and not changes_hands(before, after, cube)
  }) and keeps_kinds(before, after)
}

pub spec fn keeps_kinds(before: Plan, after: Plan) -> Bool {
  every was in before.units {
    every now in after.units {
      if was.name == now.name { was.kind == now.kind }
    }
  }
}

// A common area that becomes an apartment matters to a notary, though no boundary moves.
pub fn Amendment.kind_changes(self) -> List<KindChange> {
  claim if @before.has_distinct_names() {
    every change: KindChange { result.has(change) == changes_kind(@before, @after, change) }
  }

  claim if @before.has_distinct_names() { result.is_empty() == keeps_kinds(@before, @after) }

  kinds = Map.of(@before.units, unit => (unit.name, unit.kind))
  @after.units.filter_map(unit => {
    before = try kinds.get(unit.name)
    if before == unit.kind {
      none
    } else {
      KindChange { name: unit.name, before, after: unit.kind }
    }
  })
}
