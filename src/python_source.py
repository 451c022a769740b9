"""The Python side of python_source.stet."""
import ast
import io
import re
import tokenize
import warnings

from stet import Call, InvalidSource, Note, Scan

# The parser's warnings, such as for an unknown escape, are none of this program's business.
warnings.simplefilter("ignore")

SURROGATE = re.compile("[\ud800-\udfff]")
LAYOUT_TOKENS = {tokenize.NL, tokenize.ENDMARKER}


def scan(source, functions, note_tag):
    source = source.replace(b"\r\n", b"\n").replace(b"\r", b"\n")
    try:
        tree = ast.parse(source)  # Given bytes, it decodes them just as an import does.
        notes = find_notes(decoded(source), note_tag.lower())
    except SyntaxError as error:
        raise InvalidSource(error.lineno or None, error.msg)
    except (ValueError, tokenize.TokenError) as error:  # The first comes from decoding.
        raise InvalidSource(None, str(error))
    except (RecursionError, MemoryError):
        raise InvalidSource(None, "it's nested too deeply for Python's parser")
    return Scan(find_calls(tree, set(functions)), notes)


def decoded(source):
    """Returns the text of a file that has parsed, whose comments may still have bytes of any kind."""
    as_utf8 = source.decode(errors="replace").encode()  # detect_encoding refuses anything else.
    encoding, _ = tokenize.detect_encoding(io.BytesIO(as_utf8).readline)
    # The parser has already decoded all of a file in another codec, and some can only be strict.
    return source.decode(encoding, errors="replace" if encoding.startswith("utf-8") else "strict")


def find_calls(tree, functions):
    nodes = [node for node in ast.walk(tree) if isinstance(node, ast.Call) and function_name(node) in functions]
    nodes.sort(key=lambda node: (node.func.end_lineno, node.func.end_col_offset))
    return [
        Call(function_name(node), node.func.end_lineno, node.end_lineno, own_lines(node), arguments(node))
        for node in nodes
    ]


def function_name(call):
    match call.func:
        case ast.Name(id=name) | ast.Attribute(attr=name):
            return name
    return None


def own_lines(call):
    lines = {call.func.end_lineno}
    for argument in call.args:
        if literal_text(argument) is not None:
            lines.update(range(argument.lineno, argument.end_lineno + 1))
    return sorted(lines)


def arguments(call):
    """Stops at a starred argument, since the positions after it aren't known."""
    texts = []
    for argument in call.args:
        if isinstance(argument, ast.Starred):
            break
        texts.append(literal_text(argument))
    return texts


def literal_text(node):
    """Returns the value of a string literal or a sum of them, if it's valid Unicode."""
    pieces, pending = [], [node]
    while pending:
        match pending.pop():
            case ast.Constant(value=str(piece)) if not SURROGATE.search(piece):
                pieces.append(piece)
            case ast.BinOp(left=left, op=ast.Add(), right=right):
                pending += [right, left]
            case _:
                return None
    return "".join(pieces)


def find_notes(text, tag):
    if tag not in text.lower():
        return []  # Tokenizing is slow, and most files have no notes.

    notes = []
    above_code, in_statement = [], []  # The notes whose code_line or statement_end is yet to come.
    last_code_line = 0
    continuation = None  # Where a comment has to start, to continue the last note.
    lines = [line + "\n" for line in text.split("\n")]  # The parser ends the last line too.

    # The parser has checked the indentation, and tokenize refuses some that's valid.
    unindented = (line.lstrip(" \t\f") for line in lines)
    for token in tokenize.generate_tokens(unindented.__next__):
        line = token.start[0]
        if token.type == tokenize.COMMENT:
            column = lines[line - 1].rindex(token.string)
            words = token.string.lstrip("#").strip()
            is_beside_code = line == last_code_line
            if words.lower().startswith(tag):
                notes.append({"lines": [], "line": line, "code_line": line, "statement_end": line})
                (in_statement if is_beside_code else above_code).append(notes[-1])
            elif is_beside_code or (line, column) != continuation:
                continue
            notes[-1]["lines"].append(words)
            continuation = (line + 1, column)
        elif token.type == tokenize.NEWLINE:
            while in_statement:
                in_statement.pop()["statement_end"] = line
        elif token.type not in LAYOUT_TOKENS:
            last_code_line = token.end[0]
            while above_code:
                above_code[-1]["code_line"] = line
                in_statement.append(above_code.pop())
    return [Note(**fields) for fields in notes]
