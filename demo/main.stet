// A shopping list that's copied between devices. Nobody names the devices, and the stamps say
// whether one copy can simply replace another, or both were edited and have to be merged.

import itc { Report, Stamp, Version }

type Device { name: Text, items: List<Text>, stamp: Stamp }

// What goes over the network: the list, and the encoded version that says what it has seen.
data Message { sender: Text, items: List<Text>, version: List<u8> }

// An answer to a roll call. It has the list too, since reclaiming takes in the sender's history.
data Answer { message: Message, report: List<u8> }

fn Device.show(self, what: Str) {
  Console.print("{"{@name} {what}".pad_end(46)}{@items.join(" ").pad_end(20)}{@stamp}")
}

fn Device.copy_to(edit self, name: Str) -> Device {
  device = Device { name, items: @items, stamp: @stamp.fork() }
  device.show("is copied from {@name}")
  device
}

fn Device.add(edit self, item: Str) {
  @items.push(item)
  @stamp.event()
  @show("adds {item}")
}

fn Device.message(self) -> Message {
  Message { sender: @name, items: @items, version: @stamp.version.encode() }
}

fn Device.receive(edit self, message: Message) {
  theirs = Version.decode(message.version)
  order = @stamp.version.compare(theirs)
  @stamp.observe(theirs)
  match order {
    :equal | :after => @show("has nothing to learn from {message.sender}")
    :before => {
      @items = message.items
      @show("is behind {message.sender}, and catches up")
    }
    :concurrent => {
      for item in message.items { @items.push_unique(item) }
      @stamp.event()  // The merged list is a change that neither device had seen.
      @show("conflicts with {message.sender}, and merges")
    }
  }
}

fn Device.retire(edit self, edit leaving: Device) {
  @receive(leaving.message())
  @stamp.join(edit leaving.stamp)
  @show("takes back {leaving.name}'s share")
}

fn Device.answer(self) -> Answer {
  @show("answers a roll call")
  Answer { message: @message(), report: @stamp.report().encode() }
}

// Every other device that's still in use has to have answered.
fn Device.write_off_the_rest(edit self, answers: [Answer]) {
  for answer in answers { @receive(answer.message) }
  has_gained = @stamp.reclaim(answers.map(answer => Report.decode(answer.report)))
  @show(if has_gained { "takes back what nobody reported" } else { "finds that nothing was lost" })
}

fn main() {
  var laptop = Device { name: "laptop", items: [], stamp: Stamp.seed() }
  laptop.add("tea")

  var phone = laptop.copy_to("phone")
  var watch = phone.copy_to("watch")
  watch.add("jam")
  phone.receive(watch.message())
  laptop.add("eggs")
  laptop.receive(phone.message())

  phone.retire(edit watch)

  var tablet = phone.copy_to("tablet")
  tablet.add("figs")
  tablet.show("is left on a train")
  laptop.write_off_the_rest([phone.answer()])

  laptop.retire(edit phone)
  laptop.add("rice")
}
