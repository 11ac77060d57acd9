// The words and figures beside the picture. They follow the stage, so they never spoil a roll.
import ./advice
import ./painting
import ./rules/catches { drops_held }
import ./rules/duel { dabs_per_turn }
import ./rules/tally { Tally }
import ./rules/world { Player }
import ./session
import ./stage
import ./words

pub view Panel() {
  <aside class="panel">
    <p class="advice" role="status">{advice.current()}</p>
    match stage.sheet.mode {
      :solo => <Water/>
      :duel => <dl class="figures scores">
        for player in Player.all { <Score player={player}/> }
      </dl>
    }
  </aside>
}

view Water() {
  live tally = Tally(stage.sheet.picture)

  <dl class="figures water">
    <div><dt>"Drops caught"</dt><dd class="figure">{@tally.caught.with_commas()}</dd></div>
    <div>
      <dt>"Left in the sea"</dt><dd class="figure">{@tally.in_sea.with_commas()}</dd>
    </div>
  </dl>
}

view Score(player: Player) {
  live has_turn =
    not session.game.sheet().is_finished() and session.game.sheet().next_player() == player
  live held = drops_held(stage.sheet.catches, player)
  live ink_left = dabs_per_turn - (painting.grip?.brush.stroke.dab_count() else 0)

  <div class={player.name} class.has-turn={@has_turn}>
    <dt>{words.name_of(player)}</dt>
    <dd class="figure">{stage.sheet.scores.for_player(player).with_commas()}</dd>
    <dd class="held">"holds {@held.with_commas()}"</dd>
    if @has_turn {
      <dd class="ink">
        <progress aria-label="Ink left" max={dabs_per_turn} value={@ink_left}></progress>
      </dd>
    }
  </div>
}
