// A remark about what has just happened, which stands in for the tool's hint for a few seconds.
pub var remark: Text? = none

pub action say(text: Text) {
  restart if running

  @remark = text
  await sleep(6s)
  @remark = none
}

pub fn hush() { @remark = none }
