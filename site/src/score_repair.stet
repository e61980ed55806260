// Replaces damaged scores in storage with those that can be read, and tells the player once.
import json
import widgets/toasts
import ./scorebook

// Once the text has been replaced, there's nothing to tell again. But with storage full it stays as
// it was, so it's remembered here.
var told_but_not_replaced: Text? = none

pub fn mend_and_tell(key: Str) {
  text = Storage.get(:local, key) else return
  if @told_but_not_replaced == text { return }
  reading = scorebook.read(text)
  if not reading.is_damaged { return }

  // The slot in records.stet has these scores already, so it wouldn't save them.
  is_replaced = Storage.set(:local, key, json.encode(reading.records))
  if not is_replaced { @told_but_not_replaced = text }

  notice = if reading.records.by_code.is_empty() {
    "Your saved scores were damaged and none could be read, so you’re starting with none."
  } else {
    "Some of your saved scores were damaged, so they’ve been dropped. The rest are safe."
  }

  toasts.show(notice, kind: :warning, duration: 10s)
}
