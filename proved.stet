// Laws about several calls of the package. This file is only here for its proofs.
import ./emoji { Table }

pub proof fn names_and_back_restores_the_text(emojis: Table, text: Str) {
  claim if emojis.to_names(text) returns named and emojis.to_emoji(named) returns restored {
    restored == text
  }
}
