// What the tests of batches share. It's here, since this folder can't import src/helpers.tests.
pub module

pub const header = "person,device,address,sequence,weight,expires\n"
