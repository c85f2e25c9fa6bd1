// How a study's versions are saved, and read back.
part of history

// A protocol that has just been read has spare room in its maps and sets. The store drops that from
// a row, but not from a Frozen inside one, so a full store would be overfull after a restart. A
// copy has no spare room.
pub Version is StandIn {
  fn stand_in(self) -> SavedVersion {
    Version { protocol, starts_on, basis, baseline, amendment, carries_forward, is_cancellation } =
      self
    SavedVersion {
      protocol,
      starts_on,
      basis,
      baseline,
      amendment,
      carries_forward,
      is_cancellation,
    }
  }

  fn from_stand_in(take saved: SavedVersion) -> Version? { saved.compacted() }
}

pub data SavedVersion {
  protocol: Frozen<Protocol>,
  starts_on: Date,
  basis: Basis,
  baseline: Size,
  amendment: Size,
  carries_forward: Bool = false,
  is_cancellation: Bool = false,
}

fn SavedVersion.compacted(self) -> Version {
  SavedVersion {
    protocol,
    starts_on,
    basis,
    baseline,
    amendment,
    carries_forward,
    is_cancellation,
  } = self

  Version {
    protocol: Frozen.of(copy protocol.value),
    starts_on,
    basis,
    baseline,
    amendment,
    carries_forward,
    is_cancellation,
  }
}

pub History is store.Row {
  version = 2

  fn upgrade(take old: HistoryV1) -> History {
    History { versions: old.versions.map(it => it.compacted()), baseline: old.baseline }
  }
}

type HistoryV1 { versions: List<SavedVersion> = [], baseline: Size = 0 }
  claim @baseline <= @versions.size

pub HistoryV1 is store.Row
