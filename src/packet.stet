// The packets that the server sends after the handshake.
import ./ring { Entry }
import ./sequence

// Each is "SL", six hexadecimal digits of sequence number, and the record as it was fed.
pub fn data_packets(entries: [Entry]) -> List<u8> {
  var bytes = List<u8>()
  for entry in entries {
    bytes.extend("SL")
    bytes.extend(sequence.format(sequence.of_number(entry.number)))
    bytes.extend(entry.record.payload)
  }

  bytes
}
