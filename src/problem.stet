// Why an event can't be followed.
pub table Problem | message: LogLine {
  no_level        | "a level has to begin with a start line"
  undo_too_deep   | "this undo goes back too far to follow, so use a larger --undo-depth"
  unclear_undo    | "it's unclear what this undo takes back, so log the undo's cells or use --trust-undos"
  wrong_undo      | "this undo's cells don't put back the position before the latest move"
  wrong_restart   | "this restart's cells don't put back the level's first position"
  wrong_end       | "this end's cells would change the position, so log the change on a move"
}
