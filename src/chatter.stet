// How much chatter each address may make. A piece of chatter is a `say`, or the news that a bird
// lands or flies off.
import addr { Addr }
import shared_state { Table, Visitor }

const max_pieces = 30
const time_per_piece = 1s
const max_refill_time = max_pieces * time_per_piece

// When each address's allowance will be full again. One that's full needs no row.
type Refills = Table<Addr, MonotonicTime>

data Piece { address: Addr, at: MonotonicTime }

pub type Allowances {
  refills: Refills = Table(),
  now: MonotonicTime = MonotonicTime.distant_past(),  // as of the latest `spend`
  swept_at: MonotonicTime = MonotonicTime.distant_past(),
  history: ProofOnly<List<Piece>> = proof_only([]),  // every piece that was allowed
}
  claim every piece in @history { piece.at <= @now }
  claim every address: Addr { refill_time(@refills, address, @now) <= 30s }

  // Each piece takes a second to make good, which has either passed or is still to come.
  claim every address: Addr {
    every since: MonotonicTime {
      if since <= @now {
        1_000_000 * @pieces_since(address, since)
          <= (@now - since).micros() + refill_time(@refills, address, @now).micros()
      }
    }
  }

  // An allowance is only short by what its own address has made.
  claim every address: Addr {
    refill_time(@refills, address, @now) == 0s or any since: MonotonicTime {
      since <= @now
        and 1_000_000 * @pieces_since(address, since)
          >= (@now - since).micros() + refill_time(@refills, address, @now).micros()
    }
  }

spec fn Allowances.pieces_since(self, address: Addr, since: MonotonicTime) -> Int {
  @history.count(piece => piece.address == address and piece.at >= since)
}

pub fn Allowances.new() -> Allowances { Allowances {} }

pub fn Allowances.visit_tables(edit self, edit visitor: Visitor) { @refills.visit(edit visitor) }

// Takes one piece from an address's allowance. Returns false if it has none left.
pub fn Allowances.spend(edit self, address: Addr, now: MonotonicTime) -> Bool {
  require @now <= now < MonotonicTime.distant_future() - max_refill_time

  // **In any T seconds, an address makes at most 30 + T pieces.**
  claim @history == if result { old @history + [Piece { address, at: now }] } else { old @history }
  claim every since: MonotonicTime {
    if since <= now { @pieces_since(address, since) <= 30 + (now - since) / 1s }
  }

  // It's refused only if one more piece would break that bound.
  claim result or any since: MonotonicTime {
    since <= now and @pieces_since(address, since) >= 30 + (now - since) / 1s
  }

  // A piece adds a second to the refill, and a refusal costs nothing.
  spec before = refill_time(old @refills, address, now)
  claim result == (before <= 29s)
  claim refill_time(@refills, address, now) == if result { before + 1s } else { before }

  // **It never uses up another address's allowance.**
  claim every other: Addr {
    other == address or refill_time(@refills, other, now) == refill_time(old @refills, other, now)
  }

  @now = now
  if now - @swept_at >= max_refill_time {
    forget_full(edit @refills, now)
    @swept_at = now
  }

  needed = refill_time(@refills, address, now) + time_per_piece
  if needed > max_refill_time { return false }
  @refills.put(address, now + needed)
  @history = proof_only(@history + [Piece { address, at: now }])
  true
}

// How long it is until an address's allowance is full.
fn refill_time(refills: Refills, address: Addr, now: MonotonicTime) -> Duration {
  max((refills.get(address) else now) - now, 0s)
}

fn forget_full(edit refills: Refills, now: MonotonicTime) {
  // Being forgotten renews nobody's allowance.
  claim every address: Addr {
    refill_time(refills, address, now) == refill_time(old refills, address, now)
  }

  for address in refills.keys() {
    if refill_time(refills, address, now) == 0s { refills.remove(address) }
  }
}
