// What a command or a turn has to make known. The rules only collect it, and the State delivers it.

// A notice with no reader is for everyone.
pub data Notice { reader: Text?, text: Text }

pub data News { notices: List<Notice> = [] }

pub fn News.tell(edit self, reader: Str, take text: Text) { @notices.push(Notice { reader, text }) }

pub fn News.announce(edit self, take text: Text) { @notices.push(Notice { reader: none, text }) }

pub fn Notice.is_for(self, name: Str) -> Bool { @reader is none or @reader == name }
