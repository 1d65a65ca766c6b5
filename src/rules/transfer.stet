// The life of a transfer, and what each step does to the two schools' books.
import json { Json }
import sql { Row }
import ./books { Books }
import ./rice { Grams }

pub type State = proposed | sent | received | declined | withdrawn | recalled
pub State is Json
pub State is Row

pub data Transfer is Row { id: Int, giver_id: Int, receiver_id: Int, grams: Grams, state: State }

pub type Step = send | receive | decline | recall

pub table next_state(state: State, step: Step) -> State? {
  :proposed | :send    => :sent
  :proposed | :decline => :declined
  :sent     | :receive => :received
  :sent     | :recall  => :recalled
  _         | _        => none
}

// The step can't follow the transfer's state, as when it has been taken already.
pub data OutOfTurn {}

pub data Exchange { transfer: Transfer, giver: Books, receiver: Books }

// The rice that the giver has parted with.
spec fn Exchange.given(self) -> Int {
  if @transfer.state is :sent | :received { @transfer.grams } else { 0 }
}

spec fn Exchange.rice(self) -> Int {
  @giver.stock_grams + @receiver.stock_grams + @receiver.incoming_grams
}

// Both schools' deliveries are adjusted as the rice leaves, so that the giver needn't wait for the
// receiver to confirm.
pub fn Exchange.advance(edit self, step: Step) {
  // No gram appears or vanishes, in the kitchens or in the deliveries.
  claim @rice() == (old self).rice() and @giver.incoming_grams == old @giver.incoming_grams
  claim @giver.owed_grams + @receiver.owed_grams == old @giver.owed_grams + old @receiver.owed_grams

  // The giver is owed exactly what has left its stock, and that's the transfer's weight, once.
  claim @giver.stock_grams + @giver.owed_grams == old @giver.stock_grams + old @giver.owed_grams
  claim @giver.owed_grams - @given() == old @giver.owed_grams - (old self).given()

  // The receiver's stock gets the rice when it arrives, and at no other step.
  claim @receiver.stock_grams
    == old @receiver.stock_grams + if succeeds and step == :receive { @transfer.grams } else { 0 }

  // A transfer that has ended stays ended, and a step that's refused changes nothing.
  claim if old @transfer.state is not (:proposed | :sent) { fails }
  claim if fails { self == old self }
  claim if succeeds { next_state(old @transfer.state, step) == @transfer.state }
  claim @transfer.grams == old @transfer.grams

  // A step that's in turn is only refused if the rice to send isn't there.
  claim if next_state(old @transfer.state, step) is not none {
    fails == (step == :send and @transfer.grams > old @giver.stock_grams)
  }

  state = next_state(@transfer.state, step) else fail OutOfTurn {}
  grams = @transfer.grams
  match step {
    :send => {
      @giver.use_up(grams)
      @giver.owed_grams += grams
      @receiver.incoming_grams += grams
      @receiver.owed_grams -= grams
    }
    :receive => {
      @receiver.incoming_grams -= grams
      @receiver.stock_grams += grams
    }
    :recall => {
      @giver.stock_grams += grams
      @giver.owed_grams -= grams
      @receiver.incoming_grams -= grams
      @receiver.owed_grams += grams
    }
    :decline => {}
  }

  @transfer.state = state
}
