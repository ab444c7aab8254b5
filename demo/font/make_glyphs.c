// Makes glyphs.bin, the demo's font. It's only needed to change that font.
//
//   cc make_glyphs.c $(pkg-config --cflags --libs freetype2) -o make_glyphs
//   ./make_glyphs DejaVuSans-Bold.ttf > glyphs.bin
//
// Each glyph is a little-endian 16-bit code point, a byte each for its width, height, left, top and
// advance, and then its coverage. Left and top are signed.
#include <ft2build.h>
#include <stdio.h>
#include <wchar.h>
#include FT_FREETYPE_H

// After the ASCII come a dotless i, and the combining grave, acute, macron and underdot.
static const wchar_t letters[] = L"ABCDEFGHIJKLMNOPQRSTUVWXYZabcdefghijklmnopqrstuvwxyz,.!?'-"
                                 L"\u0131\u0300\u0301\u0304\u0323";

int main(int argc, char **argv) {
  FT_Library library;
  FT_Face face;
  if (argc != 2 || FT_Init_FreeType(&library) || FT_New_Face(library, argv[1], 0, &face) ||
      FT_Set_Pixel_Sizes(face, 0, 64)) {
    fputs("usage: make_glyphs FONT.ttf > glyphs.bin\n", stderr);
    return 1;
  }

  for (const wchar_t *letter = letters; *letter; letter++) {
    if (FT_Load_Char(face, *letter, FT_LOAD_RENDER | FT_LOAD_TARGET_LIGHT)) return 1;
    FT_GlyphSlot glyph = face->glyph;
    FT_Bitmap *bitmap = &glyph->bitmap;
    unsigned char header[] = {*letter & 255,      *letter >> 8,      bitmap->width,        bitmap->rows,
                              glyph->bitmap_left, glyph->bitmap_top, glyph->advance.x / 64};
    fwrite(header, 1, sizeof header, stdout);
    for (unsigned row = 0; row < bitmap->rows; row++) {
      fwrite(bitmap->buffer + row * bitmap->pitch, 1, bitmap->width, stdout);
    }
  }
}
