// Why a terrain wasn't saved, or some bytes weren't loaded. `Grid.load` has their order.

pub type SaveError = not_a_save | later_version | too_large | damaged

SaveError is Shown {
  fn text(self) -> Text {
    match self {
      :not_a_save => "these bytes aren't a saved terrain"
      :later_version => "this terrain was saved in a later version of the format"
      :too_large => "this terrain is too large to be saved or loaded"
      :damaged => "this saved terrain is damaged"
    }
  }
}
