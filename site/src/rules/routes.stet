// How the belts join up. A belt is a row of stops, and a sock moves on by one stop at each beat.
import ./fork { Fork }
import ./sock { Pattern, Sock }

pub type StopId = Int

// Socks are poured on to this stop.
pub const intake: StopId = 0

// `first` is the first stop of the loop that the fork feeds.
pub data Branch { fork: Fork, first: StopId }
pub data Stop { next: StopId, branch: Branch? = none }

// `racks` are the stops that have a rack, and `closed` those whose rack hangs no more socks. A sock
// whose minute is up leaves the belts at `chute`. After three minutes, it leaves wherever it is.
pub data Routes {
  stops: Map<StopId, Stop>,
  racks: List<StopId> = [],
  closed: List<StopId> = [],
  chute: StopId,
}

// Wherever a sock is poured or sent, there's a belt.
pub spec fn Routes.is_joined_up(self) -> Bool {
  @stops.has(intake) and every _, stop in @stops {
    @stops.has(stop.next) and if stop.branch is some(branch) { @stops.has(branch.first) }
  }
}

pub fn Stop.has_coin_fork(self) -> Bool { @branch is some(branch) and branch.fork is :coin }

// Where a sock goes from here at this beat.
pub fn Stop.next_for(self, sock: Sock, beat: Int) -> StopId {
  claim if @branch is some(branch) {
    result
      == if branch.fork.turns(sock.pattern, toss_for(sock, beat)) { branch.first } else { @next }
  } else {
    result == @next
  }

  if @branch is none { @next } else { @way_for(sock.pattern, toss_for(sock, beat)) }
}

pub fn Stop.way_for(self, pattern: Pattern, toss: Bool) -> StopId {
  if @branch is some(branch) and branch.fork.turns(pattern, toss) { branch.first } else { @next }
}

// Twins go the same way from a stop, however long apart they come, unless a coin decides.
pub proof fn twins_go_the_same_way(stop: Stop, sock: Sock, twin: Sock, beat: Int, later: Int) {
  require sock.is_twin_of(twin) and not stop.has_coin_fork()

  claim stop.next_for(sock, beat) == stop.next_for(twin, later)
}

// The top bit of a hash, so that the same load on the same belts always runs the same way.
fn toss_for(sock: Sock, beat: Int) -> Bool {
  mixed = (u32.wrap(sock.number) *% 0x9e3779b1) ^ (u32.wrap(beat) *% 0x85ebca6b)
  (mixed ^ (mixed >> 15)) *% 0x2c1b3c6d >= 0x80000000
}
