// The activities that a phone has declared.
import ./names { Name }

// An app that moves to the background becomes another activity with the same name.
pub data Activity { name: Name, is_foreground: Bool }
