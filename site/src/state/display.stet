// How weights are shown. The browser keeps this apart from the sketch and its history.
import storage
import ../rules/precision { Precision }

live saved = storage.slot("round_figures", false)

pub live precision: Precision = if @saved.value { :rounded } else { :exact }

pub fn set_rounded(is_on: Bool) { @saved.set(is_on) }
