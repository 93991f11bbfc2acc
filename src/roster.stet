// Works out what each surveyed process needs, and which descendants to pass over.
import ./estimate { Estimates }
import ./filter { essential }
import ./measured { Measured }
import ./planner { Candidate }
import ./process { Settings }
import ./survey { Survey }

// `needs` are the measured estimates, each with the headroom.
pub data Member { measured: Measured, needs: Estimates }

// A descendant that keeps its settings. `room` is the most disk that its dump can take with them.
pub data PassedOver { member: Member, room: Size }

pub data Roster {
  planned: List<Member>,
  listed: Size,  // how many of the planned are listed, which come first
  passed_over: List<PassedOver>,
  max_limit: u64,
}

// The dumps and their headroom add up to more than a Size holds.
pub data TooLarge {}

pub spec fn Member.has_headroom(self, headroom: Size) -> Bool {
  @needs.is_grown_from(@measured.estimates, headroom)
    and (@needs.is_monotonic() or not @measured.estimates.is_monotonic())
}

pub spec fn own_limit(measured: Measured) -> u64 {
  min(measured.hard_limit, measured.file_size_limit)
}

pub spec fn PassedOver.has_right_room(self) -> Bool {
  measured = @member.measured
  page = measured.estimates.page_size
  @room % page == 0 and 0 <= @room - min(measured.settings.limit, own_limit(measured)) < page
}

pub spec fn is_to_pass_over(measured: Measured, headroom: Size, max_limit: u64) -> Bool {
  page = measured.estimates.page_size
  grown = measured.estimates.under(essential) + headroom
  needed = if grown % page == 0 { grown } else { grown - grown % page + page }
  (needed > own_limit(measured) or needed > max_limit)
    and (max_limit == process.unlimited or measured.settings.limit <= max_limit - max_limit % page)
}

// Whether it has each surveyed process once, in order, and passes over just the right ones.
pub spec fn Roster.is_drawn_from(self, survey: Survey, headroom: Size) -> Bool {
  @listed == survey.listed.size
    and @planned.map(member => member.measured)
      == survey.listed
        + survey.descendants.filter(each => not is_to_pass_over(each, headroom, @max_limit))
    and @passed_over.map(each => each.member.measured)
      == survey.descendants.filter(each => is_to_pass_over(each, headroom, @max_limit))
    and every member in @planned { member.has_headroom(headroom) }
    and every each in @passed_over { each.member.has_headroom(headroom) and each.has_right_room() }
}

pub fn Roster.of(survey: Survey, headroom: Size, max_limit: u64) -> Roster {
  claim if succeeds {
    result.max_limit == max_limit and result.is_drawn_from(survey, headroom)
  }

  // This also keeps the plan's sums from overflowing.
  total = total_needs(survey.listed, headroom) + total_needs(survey.descendants, headroom)
  if Size.of(total) is none { fail TooLarge {} }

  var planned = survey.listed.map(measured => Member.of(measured, headroom))
  var passed_over = List<PassedOver>()
  for at, measured in survey.descendants {
    invariant planned.map(member => member.measured)
      == survey.listed
        + survey.descendants[..at].filter(each => not is_to_pass_over(each, headroom, max_limit))
    invariant passed_over.map(each => each.member.measured)
      == survey.descendants[..at].filter(each => is_to_pass_over(each, headroom, max_limit))

    member = Member.of(measured, headroom)
    prove member.is_to_be_passed_over(max_limit) == is_to_pass_over(measured, headroom, max_limit)
    if member.is_to_be_passed_over(max_limit) {
      passed_over.push(PassedOver.of(member))
    } else {
      planned.push(member)
    }
  }

  Roster { planned, listed: survey.listed.size, passed_over, max_limit }
}

fn total_needs(processes: [Measured], headroom: Size) -> i128 {
  processes.sum(
    each => i128((each.estimates.largest() + headroom).round_up(each.estimates.page_size))
  )
}

fn Member.of(measured: Measured, headroom: Size) -> Member {
  claim result.measured == measured and result.has_headroom(headroom)

  Member { measured, needs: measured.estimates.with_headroom(headroom) }
}

// A limit below the estimate would cut off the stack. So `max_limit` bounds what a dump keeps as
// well as its limit, just as the process's own limits do.
fn Member.ceiling(self, max_limit: u64) -> u64 { min(@measured.ceiling(), max_limit) }

// No settings would give it a whole dump, and those that it has keep to --max-limit.
fn Member.is_to_be_passed_over(self, max_limit: u64) -> Bool {
  @needs.under(essential) > @ceiling(max_limit)
    and @measured.settings.limit <= @needs.in_whole_pages(max_limit)
}

// The kernel pads a dump to a whole page, and writes none at all under a limit of 0.
fn PassedOver.of(take member: Member) -> PassedOver {
  limit = Size(min(member.measured.settings.limit, member.measured.ceiling()))
  PassedOver { room: Size(limit.round_up(member.needs.page_size)), member }
}

// How long its dump could be, if all its reserved space were in it as holes.
pub fn PassedOver.longest_dump(self) -> Int {
  if @room == 0 { 0 } else { @room + @member.needs.reserved }
}

pub fn Roster.size(self) -> Size { @planned.size + @passed_over.size }

// What the planner sees: the planned processes, and then the room for each that's passed over.
pub fn Roster.candidates(self) -> List<Candidate> {
  @planned.map(member => Candidate { estimates: member.needs, ceiling: member.ceiling(@max_limit) })
    + @passed_over.map(each => Candidate.fixed(each.room, each.member.needs.page_size))
}

// Follows the planned processes' `settings` with those that the planner gives to each room.
pub fn Roster.with_rooms(self, settings: [Settings]) -> List<Settings> {
  claim result.size == settings.size + @passed_over.size and result[..settings.size] == settings
  claim every at, each in @passed_over { result[settings.size + at].limit == each.room }

  settings + @passed_over.map(each => Settings { filter: essential, limit: u64(each.room) })
}
