// A set of (viewer, stream) pairs that can be looked up by viewer.
import ./ids { StreamId, ViewerId }

pub type ViewerIndex { streams: Map<ViewerId, Set<StreamId>> }
  // A viewer with no streams takes up no room.
  claim every _, streams in @streams { streams.size > 0 }

pub spec fn ViewerIndex.has(self, viewer: ViewerId, stream: StreamId) -> Bool {
  @streams.get(viewer) is some(streams) and streams.has(stream)
}

pub fn ViewerIndex.new() -> ViewerIndex { ViewerIndex { streams: Map() } }

pub fn ViewerIndex.streams_of(self, viewer: ViewerId) -> List<StreamId> {
  claim every s: StreamId {
    result.count(each => each == s) == if @has(viewer, s) { 1 } else { 0 }
  }

  if @streams.get(viewer) is some(streams) { streams.keys() } else { [] }
}

pub fn ViewerIndex.add(edit self, viewer: ViewerId, stream: StreamId) {
  claim every v: ViewerId, s: StreamId {
    @has(v, s) == ((old self).has(v, s) or (v == viewer and s == stream))
  }

  @streams.get_or_insert(viewer, Set()).add(stream)
}

pub fn ViewerIndex.remove(edit self, viewer: ViewerId, stream: StreamId) {
  claim every v: ViewerId, s: StreamId {
    @has(v, s) == ((old self).has(v, s) and not (v == viewer and s == stream))
  }

  edit streams = @streams.get(viewer) else return
  streams.swap_remove(stream)
  if streams.is_empty() { @streams.swap_remove(viewer) }
}

pub fn ViewerIndex.remove_all(edit self, viewers: [ViewerId], stream: StreamId) {
  claim every v: ViewerId, s: StreamId {
    @has(v, s) == ((old self).has(v, s) and not (viewers.has(v) and s == stream))
  }

  for viewer in viewers { @remove(viewer, stream) }
}
