// Asking for an export, which main carries out.
part of app

pub fn App.request_export(edit self, name: Str, may_replace: Bool) {
  @pending_export = export.Request { name, may_replace }
}

pub fn App.finish_export(edit self, request: export.Request, answer: export.Answer) {
  match answer {
    :written => {
      @dialog = none
      @tell("Exported the standings to {request.name.trim()}")
    }
    :name_is_taken => @dialog = :replace_export(request.name)
    :failed(why) => {
      @ask(:export, request.name)
      @warn(why)
    }
  }
}
