// A connection that runs out of memory is reset and loses its scenarios. So what's kept, which is
// the frozen buildings, solutions and cases, has to leave room for the work that's done on it.
import runtime
import server/config
import ./building { Building }
import ./changes { max_changes }
import ./refusal { Refusal }

pub const shortage: Refusal = :full("the server is short of memory")

// Reading the longest line or sending the largest building takes 50 to 60 MB. So does any one
// study, or eight solves of the largest building if it's laid out in floors.
const for_messages = 64 << 20
const least_for_jobs = 64 << 20

// This was measured with the longest names, and rooms that are joined at random.
const for_each_part_of_a_study = 2_500

// The most that a study takes while it runs. Each change in a case can add a part.
pub fn for_study(building: Building) -> Int {
  parts = building.parts.value
  (parts.rooms.size + parts.openings.size + parts.fans.size + max_changes)
    * for_each_part_of_a_study
}

// Returns false if keeping `bytes` more wouldn't leave room, given what's set aside for studies.
pub fn can_grow(for_studies: Int, bytes: Int = 0) -> Bool {
  config.has_memory_for_growth(bytes + for_messages + max(for_studies, least_for_jobs))
}

// The most that could be set aside for studies before `can_grow` was false.
pub fn room_for_studies() -> Int {
  limit = runtime.read(:memory_limit) else return Int.max_value()
  kept = runtime.read(:memory_long_lived) else panic("memory that has a limit is measured")
  limit / 100 * 70 - kept - for_messages
}
