"""Judges the search by loops that are known beforehand: records their calls, and folds those."""
from .program import folded


def recording_of(script):
    lines = []

    class Tool:
        def __getattr__(self, name):
            def record(*arguments, **keywords):
                texts = [*map(repr, arguments), *(f"{key}={value!r}" for key, value in keywords.items())]
                lines.append(f"tool.{name}({', '.join(texts)})\n")

            return record

    exec(script, {"tool": Tool()})
    return "".join(lines)


def check_sizes(loops_by_name, known_misses):
    """Each script has to make its loops' calls. Only the known misses may be longer, by just so many bytes."""
    misses = {}
    for name, loops in loops_by_name.items():
        recording = recording_of(loops)
        script = folded(recording, label=name).decode()
        assert recording_of(script) == recording, f"{name}: the calls differ"
        if len(script) > len(loops):
            misses[name] = len(script) - len(loops)
    assert misses == known_misses, f"these came back longer than their loops, by so many bytes: {misses}"
