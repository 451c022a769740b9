"""The Python side of python_source.stet."""
import ast
import importlib.util
import re
import warnings

from stet import Call, InvalidSource, Scan

# The parser's warnings, such as for an unknown escape, are none of this program's business.
warnings.simplefilter("ignore")

SURROGATE = re.compile("[\ud800-\udfff]")


def scan(source, functions):
    try:
        text = importlib.util.decode_source(source)
        tree = ast.parse(text)
    except SyntaxError as error:
        raise InvalidSource(error.lineno or None, error.msg)
    except (ValueError, LookupError) as error:  # The bytes don't fit the file's encoding.
        raise InvalidSource(None, str(error))
    except (RecursionError, MemoryError):
        raise InvalidSource(None, "it's nested too deeply for Python's parser")
    return Scan(find_calls(tree, set(functions)))


def find_calls(tree, functions):
    nodes = [node for node in ast.walk(tree) if isinstance(node, ast.Call) and function_name(node) in functions]
    nodes.sort(key=lambda node: (node.lineno, node.col_offset))
    return [Call(function_name(node), node.lineno, node.end_lineno, arguments(node)) for node in nodes]


def function_name(call):
    match call.func:
        case ast.Name(id=name) | ast.Attribute(attr=name):
            return name
    return None


def arguments(call):
    """Stops at a starred argument, since the positions after it aren't known."""
    texts = []
    for argument in call.args:
        if isinstance(argument, ast.Starred):
            break
        texts.append(literal_text(argument))
    return texts


def literal_text(node):
    """Returns the value of a string literal or a sum of them, if it's valid Unicode."""
    pieces, pending = [], [node]
    while pending:
        match pending.pop():
            case ast.Constant(value=str(piece)) if not SURROGATE.search(piece):
                pieces.append(piece)
            case ast.BinOp(left=left, op=ast.Add(), right=right):
                pending += [right, left]
            case _:
                return None
    return "".join(pieces)
