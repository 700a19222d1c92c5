// Which case is open. The address always names it, so that it can be sent to a friend.
import router
import ./rules/level { CaseId, Level }
import ./saves

// This is read once, so that playing in another tab doesn't change the case in this one.
var resumed = saves.casebook.value.latest()

live link = router.query("case") else ""
pub live id = CaseId.parse(@link) else @resumed

// The case that opened for a link that named none, until the player has dealt with the notice.
var stand_in: CaseId? = none
pub live has_notice = @stand_in == @id

task name_case_in_address {
  restart on router.url

  if not @link.is_empty() and CaseId.parse(@link) is none { @stand_in = @id }
  if @stand_in != @id { close_notice() }
  if @link != @id.code() { router.replace("?case={@id.code()}") }
}

pub fn close_notice() { @stand_in = none }

pub fn open(case: CaseId) { router.push("?case={case.code()}") }

pub fn open_level(chosen: Level) {
  if chosen != @id.level { open(saves.casebook.value.latest_at(chosen)) }
}
