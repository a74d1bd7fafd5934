// Plans and saves a session's next play.
import server/private_rows { Private }
import ./access { Viewer }
import ./loading
import ./picker { Decision, Listener }
import ./playback { Answer }
import ./recall
import ./requesting
import ./session { Play, Session }
import ./state { State }

// A pick reads the whole catalog, which is too slow to do while other writers wait. So
// `plan_next` works it out in a read, and `accept` checks and saves it. With no `pick`, the session
// is to finish. A plan takes no account of a request, so making or dropping one can't spoil it.
pub data Proposal { before: Session, pick: Play? }
pub type Plan = answer(Answer) | save(Proposal)

// A track that may go on does, and otherwise a session that isn't finished gets the picker's
// answer.
spec fn keeps_music_going(
  state: State,
  viewer: Viewer,
  listening: Session,
  now: Moment,
  plan: Plan,
) -> Bool {
  if listening.is_finished { return plan is :answer(:finished) }
  if playback.may_go_on(state, viewer, listening, listening.plays.size) {
    return plan is :answer(:playing(_))
  }

  if plan is :save(proposal) and proposal.before != listening { return false }

  decision: Decision = match plan {
    :save(proposal) => if proposal.pick is some(play) { :play(play) } else { :finish }
    :answer(:nothing_to_play) => :stuck
    :answer(_) => return false
  }

  asker = loading.stored_listener(state, viewer)
  picker.keeps_playing(state.tracks, asker, listening, listening.seconds_left(now), decision)
}

pub fn plan_next(state: State, viewer: Viewer, id: Str, now: Moment, luck_seed: Int) -> Plan {
  claim if succeeds and result is :answer(:playing(playing)) {
    access.stored_session(state, viewer, id) is some(listening)
      and playback.is_safe(state, viewer, listening, playing)
  }

  claim succeeds == (access.stored_session(state, viewer, id) is not none)
  claim if succeeds {
    access.stored_session(state, viewer, id) is some(listening)
      and keeps_music_going(state, viewer, listening, now, result)
  }

  claim if succeeds and result is :save(Proposal { before: listening, pick: some(play) }) {
    asker = loading.stored_listener(state, viewer)
    picker.relaxes_in_order(state.tracks, asker, listening, listening.seconds_left(now), now, play)
      and play.why.relaxed.has(:rest)
        == recall.is_resting(state.tracks, asker.heard_at, listening, now, play.track)
      and (listening.seconds_left(now) > 300
        or not picker.is_unwelcome(state.tracks, asker.lasting, listening.plays, play.track))
  }

  before = access.session_of(state, viewer, id)
  if playback.standing_answer(state, viewer, before) is some(answer) { return :answer(answer) }

  listener = Listener {
    blocked: access.blocks_of(state, viewer),
    lasting: loading.lasting_taste(state, viewer),
    heard_at: loading.history_of(state, viewer),
  }

  match picker.decide(state.tracks, listener, before, now, luck_seed) {
    :play(play) => :save(Proposal { before, pick: play })
    :finish => :save(Proposal { before, pick: none })
    :stuck => :answer(:nothing_to_play)
  }
}

// Saves the plan, or in its place a request that may play. Returns none, and saves nothing, if a
// change since the plan was made has spoiled it.
pub fn accept(edit state: State, viewer: Viewer, id: Str, proposal: Proposal) -> Answer? {
  claim if succeeds and result is some(:playing(playing)) {
    access.stored_session(state, viewer, id) is some(listening)
      and playback.is_safe(state, viewer, listening, playing)
  }

  claim identical(state.tastes, old state.tastes) and identical(state.history, old state.history)
  claim identical(state.tracks, old state.tracks) and identical(state.blocks, old state.blocks)
  claim state.sessions.differs_only_at(old state.sessions, viewer.key(id))
  claim if fails or result is none { identical(state.sessions, old state.sessions) }

  // Nothing else spoils a plan. A request that may play goes ahead of it, and is used up.
  claim if access.stored_session(old state, viewer, id) is some(before)
      and before.plays == proposal.before.plays
      and not before.is_finished
      and not playback.may_go_on(old state, viewer, before, before.plays.size) {
    succeeds
      and if before.request is some(wanted)
          and requesting.may_grant(old state, viewer, before, wanted) {
            result is some(:playing(playing))
              and playing.number == before.plays.size + 1
              and requesting.is_as_asked(state.tracks, playing.play, wanted)
              and access.stored_session(state, viewer, id) is some(after)
              and after.request is none
          } else if proposal.pick is some(play) {
            blocked = access.stored_blocks(state, viewer)
            if play.outcome is none
                and picker.is_allowed(state.tracks, blocked, before, play.track) {
              result is some(:playing(playing)) and playing.play == play
            }
          } else {
            result is some(:finished)
          }
  }

  claim if access.stored_session(old state, viewer, id) is some(before)
      and playback.may_go_on(old state, viewer, before, before.plays.size) {
    identical(state.sessions, old state.sessions)
  }

  // It adds one play at most, and no replay.
  claim if succeeds and result is not none {
    access.stored_session(old state, viewer, id) is some(before)
      and access.stored_session(state, viewer, id) is some(after)
      and after.plays.size >= before.plays.size
      and every at, play in after.plays {
        if at < before.plays.size {
          play.replays == before.plays[at].replays
        } else {
          playback.keeps_limits(state, viewer, after, at)
        }
      }
  }

  var listening = access.session_of(state, viewer, id)
  if listening.plays != proposal.before.plays { return none }

  // A block or a link may have been lifted, so that the track that was playing can go on.
  if playback.standing_answer(state, viewer, listening) is not none { return none }

  listening.interrupt()
  if requesting.requested_play(state, viewer, listening) is some(play) {
    listening.plays.push(play)
    listening.request = none
  } else if proposal.pick is some(play) {
    listening.plays.push(play)
  } else {
    listening.finish()
  }

  answer = try playback.standing_answer(state, viewer, listening)
  state.sessions.put(viewer.key(id), Private(viewer.id(), listening))
  answer
}
