// The state of the whole workbench. This module knows nothing about the screen or the keys.
import ./editor { Editor }

pub data App {
  editor: Editor,
  // What the last key did, or why it did nothing.
  notice: Text = "",
}
