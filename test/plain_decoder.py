"""A slow decoder that follows FORMAT.md, so the packer and its player can't share a mistake."""
import zlib

# Whether each choice that the format offers has been met, each way. A test that leaves one out
# says nothing about it.
choices = {}


def met(choice, is_taken):
    choices.setdefault(choice, set()).add(bool(is_taken))
    return is_taken


def unmet_choices():
    return sorted(choice for choice, ways in choices.items() if len(ways) < 2)


class Bits:
    def __init__(self, text):
        self.text, self.at = text, 0

    def more(self):
        return self.at < len(self.text)

    def take(self, count):
        self.at += count
        assert self.at <= len(self.text)
        return self.text[self.at - count:self.at]

    def field(self, width):
        return int("0" + self.take(width)[::-1], 2)

    def number(self, order=0):
        zeros = 0
        while not self.field(1):
            zeros += 1
        is_long = met("a long number", zeros > 4)
        quotient = 3 + 2 ** (zeros - 4) + self.field(zeros - 4) if is_long else zeros
        return quotient << order | self.field(order)

    def sized(self, order):
        return Bits(self.take(self.number(order)))

    def names(self):
        size = self.number()
        self.take(-self.at % 8)
        return bytes(self.field(8) for _ in range(size)).decode().split("\n")[:-1]

    def array(self):
        size, width = self.number(), self.number(2)
        return [self.field(width) for _ in range(size)]

    def table(self):
        ends = self.array()
        return [self.take(end - start) for start, end in zip([0] + ends, ends)]

    def gap(self):
        return self.field(1), self.number(14)


def index_width(count):
    return max(count - 1, 0).bit_length()


def read_runs(bits, count, stored):
    sent = ""
    while len(sent) < count:
        length = bits.number(3) + 1
        if met("a constant run", bits.field(1)):
            sent += bits.take(length)
        else:
            flip, start = met("an inverted run", bits.field(1)), bits.field(index_width(len(stored)))
            sent += "".join(str(int(bit) ^ flip) for bit in stored[start:start + length])
    return Bits(sent)


def read_frame(bits, is_biphase, symbols, stored):
    pulses = [bits.number(10) for _ in range(bits.number())]
    count = bits.number(3)
    met("a frame with no symbols", count == 0)
    if met("biphase", is_biphase):
        for bit in read_runs(bits, count, stored).text:
            for index in [0, 0] if (bit == "1") == (len(pulses) % 2 == 0) else [1]:
                pulses.append(symbols[len(pulses) % 2][index])
        if met("a short after the last bit", len(pulses) % 2 == 0):
            pulses.append(symbols[0][0])
    else:
        for level, timings in zip(["on", "off"], symbols):
            met(f"an {level} of several bits", len(timings) > 2)
        levels = [symbols[(len(pulses) + i) % 2] for i in range(count)]
        sent = read_runs(bits, sum(index_width(len(level)) for level in levels), stored)
        pulses += [level[int("0" + sent.take(index_width(len(level))), 2)] for level in levels]
    return pulses, bits.gap()


def read_described(description, record):
    stored = record.take(description.number(3))
    length = description.number() + record.field(description.number(2))
    step, corrections = description.number(), Bits("")
    met("a step of several ticks", step > 1)
    if met("corrections", step):
        size_order, pulse_order, gap_order = (description.number(2) for _ in range(3))
        corrections = record.sized(size_order)
    is_biphase, symbols = description.field(1), [description.array(), description.array()]
    frame_count, repeat_from, final_gap = description.number(), description.number(), description.gap()
    frames = [read_frame(description, is_biphase, symbols, stored) for _ in range(frame_count)]
    assert not description.more()
    if met("repeats", length // 2 >= frame_count):
        met("repeats from a later frame", repeat_from > 0)
        met("repeats of several frames", frame_count - repeat_from > 1)
    met("frames left out", length // 2 + 1 < frame_count)

    def corrected(ticks, is_gap):
        code = corrections.number(gap_order if is_gap else pulse_order) if corrections.more() else 0
        return ticks + step * (-(code + 1) // 2 if code % 2 else code // 2)

    played = (frames + frames[repeat_from:] * length)[:length // 2 + 1]
    played[-1] = (played[-1][0], final_gap if met("a final gap", length % 2) else None)
    durations = []
    for pulses, gap in played:
        durations += [corrected(ticks, False) for ticks in pulses]
        if gap:
            durations.append(corrected(gap[1] - met("a period", gap[0]) * sum(pulses), True))
    return durations


def read_separate(record):
    order = record.number(2)
    codes, durations = record.sized(9), []
    while codes.more():
        durations.append(codes.number(order))
    return durations


def unpack(pack, device_count=None):
    """Returns the text of the first devices, or of all of them."""
    assert pack[:4] == b"IRP\1" and pack[-4:] == zlib.crc32(pack[:-4]).to_bytes(4, "little")
    stream = Bits("".join(f"{byte:08b}"[::-1] for byte in pack[4:-4]))
    device_names, button_names, name_width = stream.names(), stream.names(), stream.number(2)
    assert len(device_names) == len(sections := stream.table())
    assert stream.text[stream.at:] == "0" * (-stream.at % 8), "only padding follows the devices"
    text = ""
    for name, section in zip(device_names[:device_count], sections):
        text += f"[{name}]\n"
        device, name_index = Bits(section), -1
        descriptions, choice_width = device.table(), device.number(2)
        met("a choice of several bits", choice_width > 1)
        while device.more():
            is_next = met("the next name", device.field(1))
            name_index = name_index + 1 if is_next else device.field(name_width)
            choice = device.field(choice_width)
            if met("stored separately", choice == len(descriptions)):
                met("stored separately, beside descriptions", descriptions)
                durations = read_separate(device)
            else:
                durations = read_described(Bits(descriptions[choice]), device)
            text += button_names[name_index] + ":" + "".join(f" {d}" for d in durations) + "\n"
    return text.encode()
