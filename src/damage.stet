import ./directory { Id }

// The files hold something that no run, kill or power cut could have left there.
pub type Damage =
  | not_a_journal
  | bad_frame(offset: Size)
  | bad_snapshot
  | bad_commit
  | pages_cut_short
  | bad_value(Id)
  | bad_backup

pub Damage is Shown {
  fn text(self) -> LogLine {
    match self {
      :not_a_journal => "the journal isn't in this program's format"
      :bad_frame(offset) => "the journal is damaged at byte {offset}"
      :bad_snapshot => "the journal's snapshot makes no sense"
      :bad_commit => "a commit in the journal makes no sense"
      :pages_cut_short => "the file of pages is too short"
      :bad_value(id) => "the value of record {id} is damaged"
      :bad_backup => "the backup is damaged"
    }
  }
}
