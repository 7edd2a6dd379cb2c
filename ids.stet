// The forwarder's own names for its streams and viewers. They're compared byte for byte.
pub type StreamId = distinct Text
pub type ViewerId = distinct Text
