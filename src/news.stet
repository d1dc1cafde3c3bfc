// What the tracker announces.

pub type Kind = round | action

pub data Announcement { kind: Kind, text: Text }

pub fn action(take text: Text) -> Announcement { Announcement { kind: :action, text } }

pub fn new_round(round: Size) -> Announcement {
  Announcement { kind: :round, text: "Round {round}" }
}
