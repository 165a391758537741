import random
import ./model

test "edges weigh what the encoder sends, and the reversed graph retraces them" (
  seed: u32,
  message: List<Bool>,
) {
  var rng = random.new(seed)
  code = model.random_code(edit rng, 32)
  graph = Graph(code)
  reversed = graph.reversed()
  var node = pack(0, 0), weight = 0
  for bit in message {
    edge = graph.edge(node, bit)
    back = reversed.edge(graph.opposite(edge.to), edge.drops_one)
    expect back == Edge { to: graph.opposite(node), weight: edge.weight, drops_one: bit }
    node = edge.to
    weight += edge.weight
  }

  expect weight == code.encode(message).count(bit => bit)
}
