// Prints warnings and failures, apart from those that the round before had too.
import io

pub type Messages { last_round: Set<Text>, this_round: Set<Text> }

pub fn Messages.new() -> Messages { Messages { last_round: Set(), this_round: Set() } }

pub fn Messages.next_round(edit self) { @last_round = replace(edit @this_round, Set()) }

pub fn Messages.complain(edit self, message: Str) {
  if not @last_round.has(message) { io.print_error("corefit: {message}") }
  @this_round.add(message)
}

pub fn Messages.warn(edit self, message: Str) { @complain("warning: {message}") }
