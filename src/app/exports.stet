// Asking for an export, which main carries out.
part of app

pub fn App.request_export(edit self, may_replace: Bool) {
  @pending_export = export.Request { name: @typed.trim(), may_replace }
}

pub fn App.finish_export(edit self, answer: export.Answer) {
  match answer {
    :written => {
      @dialog = none
      @tell("Exported the standings to {@typed.trim()}")
    }
    :name_is_taken => @dialog = :replace_export
    :failed(why) => {
      @dialog = :export
      @warn(why)
    }
  }
}
