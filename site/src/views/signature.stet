// The fields that say who every letter is from.
import ../books
import ./refusal_toast { show_refusal }

pub view SignatureFields() {
  <label>
    "Your bank"
    <input
      value={books.sender.bank}
      on.input={books.set_bank(value) catch refusal { show_refusal(refusal) }}
    />
  </label>
  <label>
    "Signed by"
    <input
      value={books.sender.name}
      on.input={books.set_signer(value) catch refusal { show_refusal(refusal) }}
    />
  </label>
}
