import ./heap { Heap }

fn main() {
  Console.print("The heap has {Heap.new(16).bytes().size} bytes.")
}
