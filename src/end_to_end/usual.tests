// The declarations that most of this folder's scenarios share. A test writes out the rest, which
// are the ones that matter to it.

pub const usual_workflow = """
  state active running
  state waiting paused
  state done resolved
  move pause from active to waiting
  move resume from waiting to active
  move resolve from active waiting to done
  """

pub const usual_hours_and_workflow = "hours mon-fri 09:00-17:00\n" + usual_workflow
