// Makes the JPEG files in samples/ with libjpeg, and beside each the pixels that libjpeg reads.
//   cc make_jpeg_samples.c -ljpeg -o /tmp/make && cd samples && /tmp/make
#include <stdio.h>
#include <jpeglib.h>

enum { width = 37, height = 29 };
enum { plain = 0, restarts = 1, progressive = 2, arithmetic = 4 };

static void write_jpeg(const char *name, J_COLOR_SPACE space, int across, int down, int options) {
  struct jpeg_compress_struct c;
  struct jpeg_error_mgr errors;
  char path[99];
  sprintf(path, "%s.jpg", name);
  FILE *file = fopen(path, "wb");
  c.err = jpeg_std_error(&errors);
  jpeg_create_compress(&c);
  jpeg_stdio_dest(&c, file);
  c.image_width = width, c.image_height = height;
  c.input_components = space == JCS_CMYK ? 4 : 3;
  c.in_color_space = space == JCS_CMYK ? JCS_CMYK : JCS_RGB;
  jpeg_set_defaults(&c);
  jpeg_set_colorspace(&c, space);
  jpeg_set_quality(&c, 90, TRUE);
  c.comp_info[0].h_samp_factor = across, c.comp_info[0].v_samp_factor = down;
  c.restart_interval = options & restarts ? 2 : 0;
  c.arith_code = (options & arithmetic) != 0;
  if (options & progressive) jpeg_simple_progression(&c);
  jpeg_start_compress(&c, TRUE);
  for (int y = 0; y < height; y++) {
    JSAMPLE row[width * 4], *rows = row;
    for (int i = 0; i < width * 4; i++) {
      int x = i / 3;  // Ramps, with a busy pattern at the top.
      row[i] = y < 14 ? x * x * (i % 3 + 1) + y * y * 3 : i % 3 == 0 ? x * 7 : y * (i % 3) * 4;
    }
    jpeg_write_scanlines(&c, &rows, 1);
  }
  jpeg_finish_compress(&c);
  fclose(file);
}

static void write_with_pixels(const char *name, J_COLOR_SPACE space, int across, int down) {
  struct jpeg_decompress_struct d;
  struct jpeg_error_mgr errors;
  char path[99];
  write_jpeg(name, space, across, down, plain);
  sprintf(path, "%s.jpg", name);
  d.err = jpeg_std_error(&errors);
  jpeg_create_decompress(&d);
  jpeg_stdio_src(&d, fopen(path, "rb"));
  jpeg_read_header(&d, TRUE);
  d.out_color_space = JCS_RGB;
  jpeg_start_decompress(&d);
  sprintf(path, "%s.rgb", name);
  FILE *file = fopen(path, "wb");
  for (int y = 0; y < height; y++) {
    JSAMPLE row[width * 3], *rows = row;
    jpeg_read_scanlines(&d, &rows, 1);
    fwrite(row, 1, sizeof row, file);
  }
  fclose(file);
}

int main(void) {
  write_with_pixels("444", JCS_YCbCr, 1, 1);
  write_with_pixels("422", JCS_YCbCr, 2, 1);
  write_with_pixels("440", JCS_YCbCr, 1, 2);
  write_with_pixels("420", JCS_YCbCr, 2, 2);
  write_with_pixels("411", JCS_YCbCr, 4, 1);
  write_with_pixels("gray", JCS_GRAYSCALE, 2, 2);
  write_with_pixels("rgb", JCS_RGB, 1, 1);
  write_jpeg("420-restarts", JCS_YCbCr, 2, 2, restarts);
  write_jpeg("420-progressive", JCS_YCbCr, 2, 2, progressive);
  write_jpeg("444-progressive-restarts", JCS_YCbCr, 1, 1, progressive | restarts);
  write_jpeg("cmyk", JCS_CMYK, 1, 1, plain);
  write_jpeg("arithmetic", JCS_YCbCr, 1, 1, arithmetic);
}
