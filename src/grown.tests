// Grows a real hydra and a model side by side, from generated steps.
import ./hydra { Hydra }
import ./model { Model }
import ./neck { Part }
import ./seats { PlayerCount }

pub type Growth = sprout(head: u8) | onto_head(head: u8, host: u8) | onto_fork(head: u8, fork: u8)

pub fn grow(players: PlayerCount, steps: [Growth]) -> (Hydra, Model) {
  var hydra = Hydra(players), model = Model(players)
  for taken, step in steps {
    heads = hydra.heads
    match step {
      :sprout(pick) => {
        head = heads[pick % heads.size]
        hydra = hydra.after_sprout(head)
        model.sprout(head.number)
      }
      :onto_head(pick, host) => graft(edit hydra, edit model, pick, :head(heads[host % heads.size]))
      :onto_fork(pick, fork) => graft(edit hydra, edit model, pick, :fork(1 + fork % (taken + 1)))
    }
  }

  (hydra, model)
}

fn graft(edit hydra: Hydra, edit model: Model, pick: Int, onto: Part) {
  head = hydra.heads[pick % hydra.heads.size]
  is_allowed = model.graft(head.number, model_number(onto))
  hydra = hydra.after_graft(head, onto) catch _ {
    expect not is_allowed
    return
  }

  expect is_allowed
}

pub fn model_number(part: Part) -> Int {
  match part {
    :head(head) => head.number
    :fork(number) => -number
  }
}
