// Keeps a turn's draft on the device, under its player's account, while they leave the page.
import json
import page { StorageArea }
import ./turn_draft { TurnDraft }

// Each tab has a draft of its own, so a word that's erased in one isn't played by another. This
// returns the tab's own, or else one that a closed tab has left, which no other tab can then take.
pub fn take_into_this_tab(game_id: Str) -> TurnDraft {
  key = key_for(game_id)
  kept = Storage.get(:session, key) else Storage.get(:local, key)
  _ = Storage.set(:session, key, kept)
  _ = Storage.set(:local, key, none)
  text = kept else return TurnDraft {}
  json.try_decode<TurnDraft>(text) else TurnDraft {}
}

pub fn keep_for_this_tab(game_id: Str, draft: TurnDraft) { keep(:session, game_id, draft) }
pub fn keep_for_next_tab(game_id: Str, draft: TurnDraft) { keep(:local, game_id, draft) }

// If the browser won't store it, the draft still lasts as long as its screen.
fn keep(area: StorageArea, game_id: Str, draft: TurnDraft) {
  text = if draft.typed.is_empty() { none } else { json.encode(TurnDraft { ..draft, aim: none }) }
  _ = Storage.set(area, key_for(game_id), text)
}

fn key_for(game_id: Str) -> Text { "draft/{game_id}" }
