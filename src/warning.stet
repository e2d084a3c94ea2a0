// What the command says about inputs that it accepts, but that may not be the whole story.

// How long a warning leaves doubt that "fixed" is true.
pub type Doubt =
  | harmless      // It can't hide a holdout.
  | until_reboot  // It could only hide processes that the next reboot ends.
  | settled       // That reboot has been replayed.
  | lasting

pub data Warning { text: Text, doubt: Doubt }

pub fn Warning.leaves_doubt(self) -> Bool { @doubt is :until_reboot | :lasting }
